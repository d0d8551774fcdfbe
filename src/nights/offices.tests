// Each office hears of what was held back.
import server/scenarios { CommandResult, read_file }
import ../generated { district }
import ../samples { oak }
import ./machine { after_night, night }

test "each office gets its own problems, until they're mended" with scenarios {
  header = "\u{feff}file,line,id,details,problem\r\n"
  after_night(oak, () => {
    expect night(oak + ["schools S2,Elm", "pupils P3,S2,Cy,,5"]) == CommandResult {
      exit_code: 1,
      stdout: "changes/000002: 1 to add, 0 to change, 0 to withdraw\nreports/: 1 problem\n",
    }

    expect read_file("data/reports/district.csv") == header
    expect read_file("data/reports/school-S1.csv") == header
    expect read_file("data/reports/school-S2.csv")
      == "{header}pupils.csv,4,P3,Cy 5,held back: family_name is blank\r\n"

    expect night(oak + ["schools S2,Elm", "pupils P3,S2,Cy,Fox,5"])
      == CommandResult { stdout: "changes/000003: 1 to add, 0 to change, 0 to withdraw\n" }
    expect read_file("data/reports/school-S2.csv") == header
  })
}
