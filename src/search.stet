// Finds entries by the text of their notes and of their examples' comments.
import error
import format
import sql { Row }
import server/db { Page, PageRequest }
import ./access { Entries, Member, Notes }
import ./entries { Entry }

// Unlike a `Line`, it may be blank, since spaces are searched for like anything else.
pub type Phrase = Text where 1 <= it.char_count() <= 200, "must have 1 to 200 characters"

// `private_authors` has the authors of the private notes among the matches.
pub data Found is Row { entry: format.Flat<Entry>, matches: Int, private_authors: List<Int> }

spec fn Found.keeps_secrets_from(self, reader: Member) -> Bool {
  every author in @private_authors { reader.id.to_int() == some(author) }
}

// As in notes.stet, this makes a slip in the SQL a 500 and not a leak.
fn Found.check_shown_to(self, reader: Member) {
  claim if succeeds { @keeps_secrets_from(reader) }

  for author in @private_authors {
    if author != access.id_of(reader) {
      fail error.other("a search counted another member's private note")
    }
  }
}

// Lists those of the entries that have the phrase in something that they show to the reader.
pub fn among(
  entries: sql.Rows<Entries>,
  reader: Member,
  phrase: Phrase,
  wanted: PageRequest,
) -> Page<Found> {
  claim if succeeds {
    every found in result.items { found.keeps_secrets_from(reader) }
  }

  rows = matching(entries, access.notes_seen_by(reader), phrase)
  page = db.page<Found>(rows, "id", wanted)
  for found in page.items { found.check_shown_to(reader) }
  page
}

fn matching(entries: sql.Rows<Entries>, notes: sql.Rows<Notes>, phrase: Phrase) -> sql.Rows<Found> {
  // Postgres can't hold a NUL, so nothing has one. It's sent a null instead, which matches nothing.
  lowered: Text? = if phrase.has(0) { none } else { phrase.lower_ascii() }

  // In the collation "C", `lower` only changes A to Z, whatever the database's locale is.
  """
    select entry.*, count(*) as matches,
      array_remove(array_agg(distinct remark.private_author), null) as private_authors
    from {entries}
    join {access.live_submissions()} on submission.entry_id = entry.id
    join (
      select submission_id, text, case when visibility <> 'group' then member_id end as private_author
      from {notes}
      union all
      select submission_id, comment, null from {access.examples()}
    ) remark on remark.submission_id = submission.id
    where strpos(lower(remark.text collate "C"), {lowered}) > 0
    group by entry.id, entry.reduced_a, entry.reduced_b, entry.reduced_c, entry.discriminant
    """
}
