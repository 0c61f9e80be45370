import ./samples { files, new_drill, second }

fn after_hearing(check_ins: Str) -> Drill {
  var drill = new_drill()
  drill.hear(files(check_ins), second(9))
  drill
}

test "the review has the verdict, the timeline, each name and each duty" {
  var drill = after_hearing("2027-01-09T10:00:09Z,A,2\n")
  drill.decide(:close(2), second(70))
  expect text(drill) == """
    DRILL
    Alarm at 2027-01-09T10:00:00Z
    NOT CLEAR: 3 still to account for, head count 1
    4 aboard: 1 accounted for, 3 missing, 0 disputed

    TIMELINE (minutes and seconds from the alarm)
    +00:00  The alarm sounded
    +00:09  Bo (2) checked in at A Forward
    +00:09  Bo (2) stands in for Fire: fire
    +01:10  Closed C Aft
    +01:10  Di (4) is missing: sent to B Galley

    ROLL CALL
    Ann (1)  missing        due at A Forward
    Bo (2)   accounted for  at A Forward +00:09
    Cy (3)   missing        due at B Galley
    Di (4)   missing        sent to B Galley

    DUTIES
    Fire: fire      Bo (2), standing in
    Medical: medic  VACANT: nobody qualified is present and free
    Boat: coxswain  VACANT: nobody qualified is present and free

    """
}

test "a scanner can't put terminal codes in the review" {
  expect not text(after_hearing("\x1b[2J\n2027-01-09T10:00:09Z,A,\x1b[2J\n")).contains("\x1b")
}
