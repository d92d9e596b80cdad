// The edits of recent revisions, which late replies are shifted through and repeated notices are
// compared with.

import ./edits { Edit }
import ./spans { max_length }

// There's one notice for each revision after `oldest`, up to and including `revision`.
pub type History {
  pub readonly oldest: Size,
  pub readonly revision: Size,
  notices: Deque<List<Edit>>,
}
  claim @oldest + @notices.size == @revision

pub spec fn History.edits_since(self, revision: Int) -> [Edit] {
  @edits_between(revision, @revision)
}

spec fn History.edits_between(self, first: Int, last: Int) -> [Edit] {
  decreases last - first

  if not (@oldest <= first < last <= @oldest + @notices.size) { return [] }
  @edits_between(first, last - 1) + @notices[last - 1 - @oldest]
}

// The edits that made a revision, if they're still kept.
pub spec fn History.edits_of(self, revision: Int) -> List<Edit>? {
  @notices.get(revision - 1 - @oldest)
}

// Whether each of an earlier history's notices is unchanged, unless it has been forgotten.
pub spec fn History.keeps_notices_of(self, before: History) -> Bool {
  every r in @oldest + 1..=before.revision { @edits_of(r) == before.edits_of(r) }
}

pub fn History.new(revision: Size) -> History {
  claim result.revision == revision and result.oldest == revision

  History { oldest: revision, revision, notices: Deque() }
}

// Returns the edits that lead from an earlier revision to the current one, in order.
pub fn History.since(self, revision: Size) -> List<Edit> {
  require @oldest <= revision <= @revision

  claim result == @edits_since(revision)

  var changes = List<Edit>()
  for last in revision..@revision { changes.extend(@notices[last - @oldest]) }

  changes
}

// Returns the edits that made a revision, or none if they aren't kept.
pub fn History.notice(self, revision: Size) -> [Edit]? {
  claim result == @edits_of(revision)
  claim (result is not none) == (@oldest < revision <= @revision)

  @notices.get(revision - 1 - @oldest)
}

// Adds the next revision.
pub fn History.record(edit self, changes: [Edit]) {
  require @revision < max_length

  claim @revision == old @revision + 1 and @oldest == old @oldest
  claim every r in @oldest..@revision { @edits_since(r) == (old self).edits_since(r) + changes }
  claim @edits_of(@revision) is some(latest) and latest == changes
  claim @keeps_notices_of(old self)

  @notices.push_back(copy changes)
  @revision += 1
}

// Forgets what only a reply from before this revision would need.
pub fn History.forget_before(edit self, revision: Int) {
  require revision <= @revision

  claim @revision == old @revision and @oldest == max(old @oldest, revision)
  claim every r in @oldest..=@revision { @edits_since(r) == (old self).edits_since(r) }
  claim @keeps_notices_of(old self)

  while @oldest < revision {
    @notices.pop_front()
    @oldest += 1
  }
}
