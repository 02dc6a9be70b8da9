// Offices for the tests of other modules.
import ./floor
import ./office { Office }
import ./sheets

// Takes the rows of the two CSV files, without their headers.
pub fn office_of(teams: Str, roster: Str, map: Str) -> Office {
  sheet = sheets.read_teams("team,days,required,meets\n{teams}")
  people = sheets.read_roster("name,team,needs\n{roster}", sheet.teams)
  Office { floor: floor.read(map), teams: sheet.teams, people, overlaps: sheet.overlaps }
}
