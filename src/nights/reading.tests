// No record comes from a second header, or from inside a quoted cell.
import server/scenarios { read_file, run_command, write_file }
import ../main { on_new_machine }
import ../samples { oak }
import ./machine { after_night, expect_output, night, saved_files, stopped, write_export }

test "a second header stops the night, though it's reordered, renamed, too long or joined on"
    with scenarios {
  (joint, line) = each(
    ("\nid,school_id,family_name,given_name,grade", 3),
    ("\nid,school_id,grade,given_name,last_name", 3),
    ("\nid,school_id,grade,given_name,family_name,", 3),
    ("id,school_id,grade,given_name,family_name", 2),
  )
  pupils = "pupils P1,S1,Ann,Lee,3{joint}\nP2,S1,3,Bo,Kim\nP3,S1,PK,Cy,Orr"
  after_night(oak, () => {
    untouched = saved_files()
    expect night(oak[..2] + [pupils] + oak[4..], each("", "--skip-grade PK"))
      == stopped(3, "nothing was accepted: pupils.csv: line {line} is a second header")
    expect saved_files() == untouched
  })
}

test "no part of an address becomes a school, whatever else is wrong with its quotes"
    with scenarios {
  (damaged, count) = each(
    ("B,Birch, \"Office\n12 High St,Leeds,LS1\nUK\"", 3),
    ("B,Birch,\"Office\n12 High St,Leeds,LS1\nUK\" ", 3),
    ("B,\"Birch,x\nC,Cedar,x\nD,Dale,\"Office\n12 High St,Leeds,LS1\nUK\" ", 5),
  )
  on_new_machine(() => {
    write_export(oak)
    write_file("in/schools.csv", "id,name,address\nS1,Oak,x\n{damaged}\nE,Elm,x\n")
    expect_output(run_command("in data"), 1, [
      "changes/000001: 7 to add, 0 to change, 0 to withdraw",
      "reports/: {count} problems",
    ])

    expect read_file("data/changes/000001/01-add-schools.csv") == "id,name\nS1,Oak\nE,Elm\n"
  })
}

test "quotes inside names, a repeated header and a quote that's never closed cost a line each"
    with scenarios {
  rows: List<Text> = [
    "schools ID,Idaho Road",
    "classes C1,ID,Art",
    `pupils P1,ID,Ann,O"Lee,3`,
    "pupils P2,ID,Bo,Kim,3",
    `pupils P3,ID,Cy,D"Orr,3`,
    "pupils id,school_id,given_name,family_name,grade",
    `pupils P4,ID,"Di,Fox,3`,
    "pupils P5,ID,Ed,Roy,3",
    "enrollments N2,C1,P2",
  ]
  on_new_machine(() => {
    expect_output(night(rows), 1, [
      "changes/000001: 5 to add, 0 to change, 0 to withdraw",
      "reports/: 4 problems",
    ])
  })
}
