// Nothing that a server sends may crash the app, so each index and sum in the package has to be
// proved safe.
//
// The `must` line is here because users can't import this file. In one that they do import, their
// own release would have to meet it, without the claims that those proofs rest on, and would fail.

must only panic explicitly

import ./partlist
