// A school that vanishes stops the night, unless the night's own moves stranded its records.
import server/scenarios { CommandResult, run_command }
import ../generated { Pick }
import ../samples { art_and_band, band_moved, edited, oak }
import ./following { Input, follow_model_by_school, limits_of }
import ./machine {
  after_night, code_in, expect_output, expect_vanished, loaded, night, records_of, saved_files,
  write_export,
}

test "a school that vanishes stops the night, unless that's allowed" with scenarios {
  after_night(oak + ["schools S2,Elm", "pupils P3,S2,Cy,Fox,5"], () => {
    cut = oak + ["schools S2,Elm", "classes C2,S1,Music"]
    expect night(cut) == CommandResult {
      exit_code: 3,
      stdout: "school S2 has no rows left in pupils.csv: 1 missing\n",
      stderr: "roster: nothing was accepted: a school has vanished. "
        + "If that's intended, name it with --allow-vanished\n",
    }

    expect night(cut, "--allow-vanished S2").stdout
      == "changes/000002: 1 to add, 0 to change, 1 to withdraw\n"
  })
}

test "allowing a school to vanish doesn't confirm its removals" with scenarios {
  after_night(oak, () => {
    asked = night([], "--allow-vanished S1")
    expect asked.exit_code == 4
    expect night([], "--confirm {code_in(asked)}").exit_code == 3
    expect night([], "--allow-vanished S1 --confirm {code_in(asked)}").stdout
      == "changes/000002: 0 to add, 0 to change, 6 to withdraw\n"
  })
}

// ## Stranded enrollments

test "a night that moves a held enrollment can be repeated" with scenarios {
  after_night(art_and_band, () => {
    expect_output(night(band_moved), 1, [
      "changes/000002: 0 to add, 1 to change, 0 to withdraw",
      "reports/: 2 problems",
    ])

    untouched = saved_files()
    expect_output(night(band_moved), 1, ["no changes", "reports/: 2 problems"])
    expect saved_files() == untouched
  })
}

test "a stranded enrollment stops no later night, until it would be withdrawn" with scenarios {
  after_night(art_and_band, () => {
    expect night(band_moved).exit_code == 1
    expect night(band_moved + ["pupils P3,A,Cy,Orr,4"]).exit_code == 1
    expect night(band_moved).exit_code == 1

    mended = edited(band_moved, ["pupils P2,A,Bo,Kim,3"])
    expect_vanished(night(mended), "B")
    expect night(mended, "--allow-vanished B").exit_code == 0
  })
}

test "a school whose last row really drops out stops the night, though the record is held"
    with scenarios {
  (was_stranded, row) = (each(true, false), each("enrollments N2,C2,P2", "enrollments N2,C2,"))
  after_night(art_and_band, () => {
    if was_stranded { expect night(band_moved).exit_code == 1 }
    expect night(band_moved + [row]).exit_code == 1
    expect_vanished(night(band_moved), "B")
  })
}

test "a school that was let off for one night isn't let off for the next" with scenarios {
  after_night(edited(art_and_band, ["classes C2,B,Band"]), () => {
    expect night(band_moved, "--allow-vanished B").exit_code == 1
    expect_vanished(night(band_moved), "B")
    expect night(band_moved + ["enrollments ???"]).exit_code == 1
    expect_vanished(night(band_moved), "B")
  })
}

test "a night can be repeated if a school's last row has moved away with its class" with scenarios {
  rows = edited(art_and_band, [
    "classes C2,B,Band",
    "pupils P1,A,Ann,,3",
    "enrollments N1",
    "enrollments N2,,P2",
  ])
  after_night(art_and_band, () => {
    expect night(rows).exit_code == 1
    expect_output(night(rows), 1, ["no changes", "reports/: 3 problems"])
  })
}

test "whatever fails while an enrollment is stranded or comes back, the night can be run again"
    with scenarios {
  set_time_limit(120s)
  is_back = each(false, true)
  rows = if is_back { band_moved + ["enrollments N2,C2,P2"] } else { band_moved }
  after_night(art_and_band, () => {
    if is_back { expect night(band_moved).exit_code == 1 }
    write_export(rows)
    _ = simulate(() => run_command("in data"))
    expect night(rows).exit_code == 1
    expect loaded() == records_of(edited(art_and_band, ["classes C2,B,Band"]))
    expect night(band_moved).exit_code == if is_back { 3 } else { 1 }
  })
}

test "however classes move while records are held, no school vanishes on a repeat" (
  nights: [generated.Upheaval; 4],
  is_lenient: [Bool; 3],
  order: [Pick; 3],
) with scenarios {
  set_time_limit(120s)
  (rows, limits) = (generated.sparse_district, limits_of(is_lenient, 100))
  inputs = nights.map(drawn => Input { files: generated.files(rows, drawn.edits()), limits })
  follow_model_by_school(rows, inputs, order)
}
