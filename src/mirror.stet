// Keeps a client's copy of the course up to date. An update goes from whatever the client last got
// to the latest revision, so a slow client skips ahead, and nothing piles up for it.
import server/listener
import ./plan { database }
import ./rows
import ./sheet { Sheet }
import ./staff { Member, Staff }

// Connections share the latest sheet, and the latest update to its common rows, so that a change
// isn't worked out or held in memory once for each of them.
pub shared port Sheets = SheetCache { get_sheet, put_sheet, get_update, put_update }

pub data Update { from: Int, to: Int, lines: Text }
pub data SheetCache { sheet: Frozen<Sheet> = blank_sheet(), update: Frozen<Update>? = none }

fn SheetCache.get_sheet(self) -> Frozen<Sheet> { @sheet }
fn SheetCache.put_sheet(edit self, take latest: Frozen<Sheet>) { @sheet = latest }
fn SheetCache.get_update(self) -> Frozen<Update>? { @update }
fn SheetCache.put_update(edit self, take update: Frozen<Update>) { @update = update }

// It comes before every revision.
fn blank_sheet() -> Frozen<Sheet> { Frozen.of(Sheet { revision: -1 }) }

// The staff doesn't change while the server runs, so a revision has just one sheet.
fn latest_sheet(team: Staff) -> Frozen<Sheet> {
  saved = database.state()
  cached = Sheets.get_sheet()
  if cached.revision == saved.revision { return cached }
  latest = Frozen.of(sheet.of(saved, team.marshal_names))
  Sheets.put_sheet(latest)
  latest
}

fn common_update(before: Sheet, after: Sheet) -> Frozen<Update> {
  (from, to) = (before.revision, after.revision)
  if Sheets.get_update() is some(cached) and cached.from == from and cached.to == to {
    return cached
  }

  lines = rows.lines(rows.difference(before.common, after.common))
  update = Frozen.of(Update { from, to, lines })
  Sheets.put_update(update)
  update
}

pub type Mirror { member: Member, team: read Staff, sent: Frozen<Sheet> }

pub fn Mirror.new(take member: Member, team: Staff) -> Mirror {
  Mirror { member, team, sent: blank_sheet() }
}

pub fn Mirror.revision(self) -> Int { @sent.revision }

pub fn Mirror.catch_up(edit self, edit connection: listener.Connection) {
  latest = latest_sheet(@team)
  if latest.revision == @sent.revision { return }
  common = common_update(@sent, latest)
  own = rows.lines(rows.difference(@sent.rows_for(@member), latest.rows_for(@member)))
  needs = rows.difference(@sent.needs_for(@member), latest.needs_for(@member))
  @sent = latest
  connection.send(common.lines)
  rows.send_lines(needs, piece => connection.send(piece))
  connection.send("{own}REV {@sent.revision}\n")
}
