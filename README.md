# partlist

A partly loaded list, for an app that shows a remote list far too long to download.
