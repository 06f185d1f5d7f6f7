// Keeps a client's copy of the course up to date. An update goes from whatever the client last got
// to the latest revision, so a slow client skips ahead, and nothing piles up for it.
import ./plan { database }
import ./rows
import ./sheet { Sheet }
import ./staff { Member }

// Connections share each revision's sheet, so that it's only worked out once.
pub shared port Sheets = SheetCache { get, put }

pub data SheetCache { latest: Frozen<Sheet> = blank_sheet() }

fn SheetCache.get(self) -> Frozen<Sheet> { @latest }
fn SheetCache.put(edit self, take latest: Frozen<Sheet>) { @latest = latest }

// It comes before every revision.
fn blank_sheet() -> Frozen<Sheet> { Frozen.of(Sheet { revision: -1 }) }

fn latest_sheet() -> Frozen<Sheet> {
  saved = database.state()
  cached = Sheets.get()
  if cached.revision == saved.revision { return cached }
  latest = Frozen.of(sheet.of(saved))
  Sheets.put(latest)
  latest
}

pub type Mirror { member: Member, sent: Frozen<Sheet> }

pub fn Mirror.new(take member: Member) -> Mirror { Mirror { member, sent: blank_sheet() } }

pub fn Mirror.revision(self) -> Int { @sent.revision }

// Returns the lines to send, which are empty if the client is up to date.
pub fn Mirror.catch_up(edit self) -> Text {
  before = replace(edit @sent, latest_sheet())
  if before.revision == @sent.revision { return "" }
  common = rows.difference(before.common, @sent.common)
  own = rows.difference(before.rows_for(@member), @sent.rows_for(@member))
  "{common.lines()}{own.lines()}REV {@sent.revision}\n"
}
