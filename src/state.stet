// The stored data, and the rules that every change to it has to pass.
import codec
import json { Json }
import sha256
import server/attachments
import server/private_rows { Private, Reader }
import server/saved_state { Tx }
import server/store
import ./paper_settings { Settings }

pub type Title = Text where 1 <= it.char_count() <= 300

pub data Paper { title: Title, settings: Settings = Settings {} }

pub type Role = lead | coauthor | editor
pub Role is Json

pub data RoleIndexes { member: store.Index<Text>, lead: store.Index<Text> }

pub RoleIndexes is store.Indexes<(Text, Text), Role> {
  fn add_keys(edit self, key: (Text, Text), role: Role) {
    @member.add(key.1)
    if role is :lead { @lead.add(key.1) }
  }
}

// A file that isn't a figure has its bytes in a StoredText, under the same key.
pub data StoredFile { size: Size, sha256: Text, figure: attachments.File? = none }
pub data StoredText { bytes: List<u8> }

pub fn StoredFile.of_text(bytes: [u8]) -> StoredFile {
  StoredFile { size: bytes.size, sha256: codec.hex(sha256.sha256(bytes)) }
}

pub data Submission { revision: Int, frozen_at: Moment, main: Text }
pub data SubmittedFile { source: Text, stored: StoredFile }

// Every key begins with a paper's id, which is also the owner of each Private row.
pub type State {
  pub papers: store.Table<Text, Private<Paper>> = store.Table(),

  // By member.
  pub roles: store.Table<(Text, Text), Role, store.InMemory, RoleIndexes> = store.Table(),

  // By path.
  pub sources: store.Table<(Text, Text), Private<StoredFile>> = store.Table(),
  pub source_texts: store.Table<(Text, Text), Private<StoredText>, store.OnDisk> = store.Table(),

  // By number, which starts at 1, and then by flat name.
  pub submissions: store.Table<(Text, Int), Private<Submission>> = store.Table(),
  pub submitted: store.Table<(Text, Int, Text), Private<SubmittedFile>, store.OnDisk> =
    store.Table(),
  pub submitted_texts: store.Table<(Text, Int, Text), Private<StoredText>, store.OnDisk> =
    store.Table(),

  // How many times each paper's files or settings have changed.
  revisions: store.Table<Text, Int> = store.Table(),
}

pub State is store.Tables

pub const database = saved_state.Database<State>.new()

pub fn State.role(self, paper: Str, member: Str) -> Role? { @roles.get((paper, member)) }

fn State.is_author(self, paper: Str, member: Str) -> Bool {
  @role(paper, member) is some(:lead | :coauthor)
}

pub fn State.revision(self, paper: Str) -> Int { @revisions.get(paper) else 0 }

pub fn State.revise(edit self, paper: Str) { @revisions.put(paper, @revision(paper) + 1) }

pub State is saved_state.Stored {
  keeps_members = true
  keeps_files = true

  fn rules(before: State, after: State, edit tx: Tx) {
    // A new table won't compile until it's listed here.
    State {
      papers: _,
      roles: _,
      sources: _,
      source_texts: _,
      submissions: _,
      submitted: _,
      submitted_texts: _,
      revisions: _,
    } = after

    user = tx.user_id
    papers_kept = tx.keeps_rule(
      "only its authors change a paper, and nobody removes it",
      only_authors_edit_papers(before, after, user),
    )
    proved require papers_kept

    lead_kept = tx.keeps_rule(
      "a paper's lead author is whoever created it",
      lead_is_creator(before, after, user),
    )
    proved require lead_kept

    roles_kept = tx.keeps_rule(
      "only the lead author gives roles, though anyone may leave",
      only_lead_gives_roles(before, after, user),
    )
    proved require roles_kept

    sources_kept = tx.keeps_rule(
      "only its authors change a paper's files, in a new revision",
      only_authors_revise(before, after, user),
    )
    proved require sources_kept

    settings_kept = tx.keeps_rule(
      "a change of settings makes a new revision",
      settings_are_revised(before, after, owner => private_rows.read_as(owner)),
    )
    proved require settings_kept

    revisions_kept =
      tx.keeps_rule("a revision's number is never used again", revisions_only_rise(before, after))
    proved require revisions_kept

    freezer_kept = tx.keeps_rule(
      "only the lead author freezes a submission",
      only_lead_freezes(before, after, user),
    )
    proved require freezer_kept

    originals_kept =
      tx.keeps_rule("freezing leaves the originals alone", freezing_keeps_revision(before, after))
    proved require originals_kept

    frozen_kept =
      tx.keeps_rule("a frozen submission never changes", submissions_stay(before, after))
    proved require frozen_kept

    recorded_kept = tx.keeps_rule(
      "a submission records the revision that it's frozen from",
      submissions_record_revision(before, after, owner => private_rows.read_as(owner)),
    )
    proved require recorded_kept

    // This can't be proved of one change, since the files were gathered before it began.
    tx.guard_rule(
      "a submission is whole, and each of its files has an original",
      submissions_are_whole(before, after, owner => private_rows.read_as(owner)),
    )

    guard_quotas(before, after, edit tx)
  }
}

fn only_authors_edit_papers(before: State, after: State, user: Str) -> Bool {
  after.papers.all_changes(before.papers, (paper, old_row, new_row) => {
    new_row is not none and (old_row is none or before.is_author(paper, user))
  })
}

fn lead_is_creator(before: State, after: State, user: Str) -> Bool {
  after.roles.all_changes(before.roles, ((paper, member), old_role, new_role) => {
    if new_role is some(:lead) {
      member == user and not before.papers.has(paper)
    } else {
      old_role is not some(:lead)
    }
  })
}

fn only_lead_gives_roles(before: State, after: State, user: Str) -> Bool {
  after.roles.all_changes(before.roles, ((paper, member), _, new_role) => {
    after.role(paper, user) is some(:lead) or (member == user and new_role is none)
  })
}

fn only_authors_revise(before: State, after: State, user: Str) -> Bool {
  after.sources.all_changes(
    before.sources,
    ((paper, _), _, _) => is_revised_by(before, after, paper, user),
  )
    and after.source_texts.all_changes(
      before.source_texts,
      ((paper, _), _, _) => is_revised_by(before, after, paper, user),
    )
}

fn is_revised_by(before: State, after: State, paper: Str, user: Str) -> Bool {
  before.is_author(paper, user) and after.revision(paper) > before.revision(paper)
}

// `reader_for` is passed in so that only `State.rules`, and no later caller, can open every row.
fn settings_are_revised(before: State, after: State, reader_for: fn(Str) -> Reader) -> Bool {
  after.papers.all_changes(before.papers, (paper, old_row, new_row) => {
    (some(was), some(now)) = (old_row, new_row) else return true
    reader = reader_for(paper)
    was.read(reader)?.settings == now.read(reader)?.settings
      or after.revision(paper) > before.revision(paper)
  })
}

fn revisions_only_rise(before: State, after: State) -> Bool {
  after.revisions.all_changes(before.revisions, (paper, _, _) => {
    after.revision(paper) >= before.revision(paper)
  })
}

fn only_lead_freezes(before: State, after: State, user: Str) -> Bool {
  after.submissions.all_changes(before.submissions, ((paper, _), _, _) => {
    before.role(paper, user) is some(:lead)
  })
}

// That leaves the originals alone, since they change only in a new revision.
fn freezing_keeps_revision(before: State, after: State) -> Bool {
  after.submissions.all_changes(before.submissions, ((paper, _), _, _) => {
    after.revision(paper) == before.revision(paper)
  })
}

fn submissions_stay(before: State, after: State) -> Bool {
  after.submissions.all_old_rows(before.submissions, _ => false)
    and after.submitted.all_changes(
      before.submitted,
      ((paper, number, _), _, _) => is_being_frozen(before, after, paper, number),
    )
    and after.submitted_texts.all_changes(
      before.submitted_texts,
      ((paper, number, _), _, _) => is_being_frozen(before, after, paper, number),
    )
}

fn is_being_frozen(before: State, after: State, paper: Str, number: Int) -> Bool {
  after.submissions.has((paper, number)) and not before.submissions.has((paper, number))
}

fn submissions_record_revision(before: State, after: State, reader_for: fn(Str) -> Reader) -> Bool {
  after.submissions.all_changes(before.submissions, ((paper, _), _, new_row) => {
    row = new_row else return true
    row.read(reader_for(paper))?.revision == before.revision(paper)
  })
}

fn submissions_are_whole(before: State, after: State, reader_for: fn(Str) -> Reader) -> Bool {
  has_main = after.submissions.all_changes(before.submissions, ((paper, number), _, new_row) => {
    (row, reader) = (new_row else return true, reader_for(paper))
    submission = row.read(reader) else return false
    after.submitted.has((paper, number, submission.main))
  })

  has_main
    and after.submitted.all_changes(before.submitted, ((paper, number, name), _, new_row) => {
      (row, reader) = (new_row else return true, reader_for(paper))
      file = row.read(reader) else return false
      original_row = before.sources.get((paper, file.source)) else return false
      original = original_row.read(reader) else return false
      if original.figure is not none { return file.stored == original }
      file.stored.figure is none and after.submitted_texts.has((paper, number, name))
    })
}

// A request may break these, and gets 409 with the message.
fn guard_quotas(before: State, after: State, edit tx: Tx) {
  State { roles, sources, submissions, .. } = after
  few_papers = roles.count_by(it => it.lead, tx.user_id) <= 1_000
  tx.guard_rule(
    "a member leads at most 1,000 papers",
    few_papers,
    message: "You lead too many papers.",
  )

  few_people =
    roles.all_changes(before.roles, ((paper, _), _, _) => roles.count_under(paper) <= 100)
  tx.guard_rule(
    "a paper has at most 100 people",
    few_people,
    message: "This paper has too many people.",
  )

  few_files =
    sources.all_changes(before.sources, ((paper, _), _, _) => sources.count_under(paper) <= 2_000)
  tx.guard_rule(
    "a paper has at most 2,000 files",
    few_files,
    message: "This paper has too many files.",
  )

  few_submissions = submissions.all_changes(
    before.submissions,
    ((paper, _), _, _) => submissions.count_under(paper) <= 100,
  )
  tx.guard_rule(
    "a paper has at most 100 submissions",
    few_submissions,
    message: "This paper has too many submissions.",
  )
}
