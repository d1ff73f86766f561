// These tests run the real main on a simulated machine.
import sim
import server/scenarios { CommandResult, check_concurrent, read_file, run_command, write_file }
import ./drawings
import ./samples

const cup = "name Cup\npoint 0 80\npoint 50 80\nstamp box square 10x10\nstamp moon dot 30x30\n"
const tiled_mug = "point 0 80\npoint 100 80\nstamp tile square 10x10\n"

fn with_tool(scene: fn()) {
  scenarios.run(main, autostart: false, files: [("cup", cup)], scene)
}

test "prints the rings, and where each stamp fits" with scenarios {
  expected = """
    Cup: 3 rings, 54 impressions, symmetry 6, every count a multiple of 18

    ring  stamp  count  on the spokes  height  along wall  least gap
       3  box       18  space            38.0        38.0        3.9
       2  box       18  impression       24.0        24.0        3.9
       1  box       18  space            11.0        11.0        3.9

    Where each stamp fits, in mm along the wall from the foot:
      box: 5.0 to 45.0
      moon: nowhere, since the wall is too curved, narrow or short

    """
  with_tool(() => {
    expect run_command("cup out") == CommandResult { stdout: expected }
  })
}

test "the command line's symmetry replaces the file's" with scenarios {
  with_tool(() => {
    expect run_command("cup out -s 5").stdout
      .starts_with("Cup: 3 rings, 60 impressions, symmetry 5,")
    expect run_command("cup out -s 21").stdout.starts_with("Cup: no stamp fits this pot")
  })
}

fn expect_printed(pot: Str, expected: Str, options: Str = "") {
  with_tool(() => {
    write_file("a.pot", pot)
    expect run_command("a.pot out {options}") == CommandResult { stdout: expected }
  })
}

// Expects a mistake in the file, with nothing printed or saved, and returns the message.
fn refusal_of(pot: Str, options: Str = "") -> Text {
  write_file("refused.pot", pot)
  result = run_command("refused.pot unsaved {options}")
  expect result.exit_code == 1 and result.stdout == ""
  expect read_file("unsaved/pot.svg") is none and read_file("unsaved/wheel.svg") is none
  result.stderr
}

const no_tiles = """
  Pot: no stamp fits this pot, so it's left plain

  Where each stamp fits, in mm along the wall from the foot:
    tile: nowhere, since the wall is too curved, narrow or short

  """

fn ring_of_tiles(count: Int, symmetry: Int, gap: Str) -> Text {
  """
    Pot: 1 ring, {count} impressions, symmetry {symmetry}, every count a multiple of {count}

    ring  stamp  count  on the spokes  height  along wall  least gap
       1  tile      {count}  impression       10.0        10.0        {gap}

    Where each stamp fits, in mm along the wall from the foot:
      tile: 5.0 to 15.0

    """
}

test "a narrow neck gets as many impressions as fit at their full depth" with scenarios {
  (lines, expected) = each(
    ("symmetry 2\ngap 0\nstamp tile square 10x10 depth 3", ring_of_tiles(10, 2, "2.5")),
    ("symmetry 12\ngap 0\nstamp tile square 10x10 depth 3", "{no_tiles}"),
    ("symmetry 12\ngap 0\nstamp tile square 10x10 depth 1", ring_of_tiles(12, 12, "0.4")),
    ("symmetry 2\nstamp tile square 10x10 depth 3", ring_of_tiles(10, 2, "2.5")),
    ("symmetry 2\nshape bow 0,0 2,2 2,0 0,2\nstamp tile bow 10x10", ring_of_tiles(10, 2, "2.5")),
  )
  expect_printed("point 0 40\npoint 20 40\n{lines}", expected)
}

test "a sharp rim is left plain, if the stamp would come out on its other side" with scenarios {
  rim = "point 0 60\npoint 20 160 corner\npoint 40 60\n"
  expect_printed("margin 43\n{rim}stamp tile square 10x9 depth 3\n", no_tiles)
}

test "the report and both drawings say if it's the layout that leaves a pot plain" with scenarios {
  layout = each("plain 0 100", "only tile 40 60\nplain 49 51")
  expected = """
    Pot: your layout leaves this pot plain

    Where each stamp fits, in mm along the wall from the foot:
      tile: 5.0 to 95.0 (not used)

    """
  with_tool(() => {
    write_file("a.pot", "{tiled_mug}{layout}")
    expect run_command("a.pot out") == CommandResult { stdout: expected }
    for name in ["out/pot.svg", "out/wheel.svg"] {
      expect (read_file(name) else "").contains("your layout leaves this pot plain")
    }

    expect run_command("a.pot out -s 21") == CommandResult { stdout: no_tiles }
  })
}

test "a stamp's zones are listed whatever the layout says" with scenarios {
  expected = """
    Pot: 1 ring, 18 impressions, symmetry 6, every count a multiple of 18

    ring  stamp  count  on the spokes  height  along wall  least gap
       1  tile      18  impression       45.0        45.0        3.9

    Where each stamp fits, in mm along the wall from the foot:
      tile: 5.0 to 95.0

    """
  expect_printed("{tiled_mug}plain 0 40\nplain 50 120\n", expected)
}

test "a listed zone is long enough for its own ring" with scenarios {
  dish = "point 0 96\npoint 10 138\nstamp s dot 8x11\n"
  with_tool(() => {
    write_file("a.pot", dish)
    write_file("b.pot", "{dish}only s along 5.4 17.7")
    printed = run_command("a.pot out").stdout
    expect printed.starts_with("Pot: 1 ring, 30 impressions")
      and printed.ends_with("s: 5.4 to 17.7\n")
    expect run_command("b.pot out").stdout == printed
  })
}

test "a zone is rounded outward, to the tenth" with scenarios {
  pot = "point 0 80\npoint 22 80\nstamp tile square 10x10.46\nonly tile along 5.7 16.3\n"
  expected = """
    Pot: 1 ring, 18 impressions, symmetry 6, every count a multiple of 18

    ring  stamp  count  on the spokes  height  along wall  least gap
       1  tile      18  impression       11.0        11.0        3.9

    Where each stamp fits, in mm along the wall from the foot:
      tile: 5.7 to 16.3

    """
  expect_printed(pot, expected)
}

test "a plate's printed plan says nothing of its views" with scenarios {
  pot = "point 0 140\npoint 12 260\nstamp seed dot 4x4.5\nring seed along 30 count 48\n"
  expected = """
    Pot: 1 ring, 48 impressions, symmetry 6, every count a multiple of 48

    ring  stamp  count  on the spokes  height  along wall  least gap
       1  seed      48  impression        5.9        30.0        8.7

    Where each stamp fits, in mm along the wall from the foot:
      seed: 5.7 to 55.3

    """
  expect_printed(pot, expected)
}

test "the potter's rings have an impression on the spokes, where they can" with scenarios {
  pot = """
    {tiled_mug}
    stamp seed dot 4x4
    ring seed 70 count 24
    ring tile 30.5 count 12
    ring seed 60 count 24
    """
  expected = """
    Pot: 3 rings, 60 impressions, symmetry 6, every count a multiple of 12

    ring  stamp  count  on the spokes  height  along wall  least gap
       3  seed      24  impression       70.0        70.0        6.5
       2  seed      24  space            60.0        60.0        6.5
       1  tile      12  impression       30.0        30.0       10.9

    Where each stamp fits, in mm along the wall from the foot:
      tile: 5.0 to 95.0
      seed: 5.0 to 95.0

    """
  expect_printed(pot, expected)
}

test "her rings are placed by height or along the wall, and the lower one leads" with scenarios {
  pot = """
    point 0 80
    point 40 140
    ring seed 20 count 24
    ring seed along 40 count 24
    stamp seed dot 4x4
    """
  expected = """
    Pot: 2 rings, 48 impressions, symmetry 6, every count a multiple of 24

    ring  stamp  count  on the spokes  height  along wall  least gap
       2  seed      24  space            32.0        40.0       12.4
       1  seed      24  impression       20.0        25.0       10.1

    Where each stamp fits, in mm along the wall from the foot:
      seed: 5.0 to 44.1

    """
  expect_printed(pot, expected)
}

test "a ring of 6 joins the potter's 18 to her 24" with scenarios {
  pot = """
    {tiled_mug}
    stamp seed dot 4x4
    ring tile 20 count 18
    ring seed 80 count 24
    only seed 48 50
    only seed 50 52
    """
  expected = """
    Pot: 3 rings, 48 impressions, symmetry 6, every count a multiple of 6

    ring  stamp  count  on the spokes  height  along wall  least gap
       3  seed      24  space            80.0        80.0        6.5
       2  seed       6  space            50.0        50.0       37.9
       1  tile      18  impression       20.0        20.0        3.9

    Where each stamp fits, in mm along the wall from the foot:
      tile: 5.0 to 95.0
      seed: 5.0 to 95.0

    """
  expect_printed(pot, expected)
}

test "a ring that can't be kept is a mistake in the file, and nothing is saved" with scenarios {
  (lines, options, expected) = each(
    ("ring tile 50 count 24", "", "at most 18"),
    ("ring tile 7", "", "nearest is along 10.0"),
    ("ring tile 101", "", "past the lip"),
    ("plain 54 60\nring tile 50", "", "line 4, line 5"),
    ("ring tile 50\nring tile 61", "", "within the gap"),
    ("ring tile 50 count 18", "--symmetry 4", "line 4: the count 18 isn't a multiple"),
    ("stamp seed dot 4x4\nring tile 20 count 18\nring seed 80 count 24", "", "line 5, line 6: "),
  )
  with_tool(() => {
    expect refusal_of("{tiled_mug}{lines}", options).contains(expected)
  })
}

test "slanting stamps get every count that leaves the gap, and no more" with scenarios {
  (pot, ring, most, least_gap) = each(
    ("{samples.mug}stamp s leaf 5x11 turn 60", "ring s 50", 18, "2.2"),
    ("{samples.mug}stamp s leaf 5x11 turn 60\ngap 2.5", "ring s 50", 12, "8.9"),
    ("point 0 80\npoint 20 260\nstamp s leaf 4x20 turn 60", "ring s along 40", 36, "2.2"),
  )
  with_tool(() => {
    expect refusal_of("{pot}\n{ring} count {most + 6}").contains("at most {most} fit")

    write_file("a.pot", "{pot}\n{each("{ring} count {most}", "{ring}")}")
    printed = run_command("a.pot out").stdout
    expect printed.starts_with("Pot: 1 ring, {most} impressions")
    expect printed.contains(" {least_gap}    60\n")
  })
}

test "a thin slanting stamp fits in a waist, if it's deep enough for what's under it"
    with scenarios {
  waist = "point 0 100\npoint 40 70\npoint 80 100\nstamp s square 2x20 turn 45"
  with_tool(() => {
    write_file("a.pot", "{waist}{each("", " depth 0.6")}\nring s 40")
    expect run_command("a.pot out").stdout.starts_with("Pot: 1 ring, 36 impressions")
    expect refusal_of("{waist}\nring s 40 count 42").contains("at most 36")
    expect refusal_of("{waist} depth 0.4\nring s 40").contains("line 5")
  })
}

test "on a curved bowl, slanting stamps get no more than fit" with scenarios {
  with_tool(() => {
    bowl = "point 0 70\npoint 30 170\npoint 80 230\n"
    expect refusal_of("{bowl}stamp s leaf 4x20 turn -60\nring s along 40 count 36\n")
      .contains("at most 30")
  })
}

test "on a plate, an upright stamp gets a count at which only its corners leave the gap"
    with scenarios {
  expected = """
    Pot: 1 ring, 12 impressions, symmetry 6, every count a multiple of 12

    ring  stamp  count  on the spokes  height  along wall  least gap
       1  s         12  impression        3.0        14.0        2.4

    Where each stamp fits, in mm along the wall from the foot:
      s: 5.3 to 87.1

    """
  expect_printed(
    "point 0 60\npoint 20 240\nstamp s leaf 20x3.3\nring s along 14 count 12\n",
    expected,
  )
}

test "a count only has to suit the symmetry that's in use" with scenarios {
  with_tool(() => {
    write_file("a.pot", "{tiled_mug}ring tile 50 count 20")
    expect run_command("a.pot out -s 5").stdout.starts_with("Pot: 1 ring, 20 impressions,")
  })
}

test "`--symmetry` outranks the file's own `symmetry` line" with scenarios {
  pot = """
    # For the kitchen
    name Tiled mug
    symmetry 6  # the command line outranks this
    {tiled_mug}ring tile 50 count 20
    """
  expected = """
    Tiled mug: 1 ring, 20 impressions, symmetry 5, every count a multiple of 20

    ring  stamp  count  on the spokes  height  along wall  least gap
       1  tile      20  impression       50.0        50.0        2.5

    Where each stamp fits, in mm along the wall from the foot:
      tile: 5.0 to 95.0

    """
  expect_printed(pot, expected, "--symmetry 5")
}

test "a stamp's zones on the two sides of a shoulder are both listed" with scenarios {
  lines = "stamp tile square 10x10\nstamp moon dot 40x40\nring tile along 20 count 18\n"
  expected = """
    Pot: 1 ring, 18 impressions, symmetry 6, every count a multiple of 18

    ring  stamp  count  on the spokes  height  along wall  least gap
       1  tile      18  impression       16.0        20.0        7.1

    Where each stamp fits, in mm along the wall from the foot:
      tile: 5.0 to 50.4, 49.6 to 95.0
      moon: nowhere, since the wall is too curved, narrow or short

    """
  expect_printed("{samples.bicone}{lines}", expected)
}

test "teeth may hang point down" with scenarios {
  pot = """
    point 0 80
    point 100 80
    stamp tooth triangle 10x10 turn 180
    plain 0 40
    plain 50 120
    """
  expected = """
    Pot: 1 ring, 18 impressions, symmetry 6, every count a multiple of 18

    ring  stamp  count  on the spokes  height  along wall  least gap  turn
       1  tooth     18  impression       45.0        45.0        3.9   180

    Where each stamp fits, in mm along the wall from the foot:
      tooth: 5.0 to 95.0

    """
  expect_printed(pot, expected)
}

test "the table gives 0 for an upright ring beside a turned one" with scenarios {
  pot = """
    point 0 80
    point 100 80
    stamp up triangle 9x8
    stamp down triangle 9x8 turn -180
    ring up 40 count 18
    ring down 50 count 18
    """
  expected = """
    Pot: 2 rings, 36 impressions, symmetry 6, every count a multiple of 18

    ring  stamp  count  on the spokes  height  along wall  least gap  turn
       2  down      18  space            50.0        50.0        4.9  -180
       1  up        18  impression       40.0        40.0        4.9     0

    Where each stamp fits, in mm along the wall from the foot:
      up: 5.0 to 95.0
      down: 5.0 to 95.0

    """
  expect_printed(pot, expected)
}

test "one stamp may be listed twice, and turned each way" with scenarios {
  pot = """
    point 0 80
    point 100 80
    stamp east chevron 10x10 depth 1.5 turn 90
    stamp west chevron 10x10 turn -90 depth 1.5
    ring east 30 count 18
    ring west 60 count 18
    """
  expected = """
    Pot: 2 rings, 36 impressions, symmetry 6, every count a multiple of 18

    ring  stamp  count  on the spokes  height  along wall  least gap  turn
       2  west      18  space            60.0        60.0        3.9   -90
       1  east      18  impression       30.0        30.0        3.9    90

    Where each stamp fits, in mm along the wall from the foot:
      east: 5.0 to 95.0
      west: 5.0 to 95.0

    """
  expect_printed(pot, expected)
}

test "the table has no column for turns unless some ring is turned" with scenarios {
  pot = """
    point 0 80
    point 100 80
    stamp tile square 10x10 turn 0
    stamp tear drop 4x6 turn 180
    ring tile 50 count 18
    only tear 200 300
    """
  expected = """
    Pot: 1 ring, 18 impressions, symmetry 6, every count a multiple of 18

    ring  stamp  count  on the spokes  height  along wall  least gap
       1  tile      18  impression       50.0        50.0        3.9

    Where each stamp fits, in mm along the wall from the foot:
      tile: 5.0 to 95.0
      tear: 5.0 to 95.0 (not used)

    """
  expect_printed(pot, expected)
}

test "`turn 0` is the same as no turn" with scenarios {
  with_tool(() => {
    write_file("turned", cup.replace("10x10", "10x10 turn 0"))
    expect run_command("turned a") == run_command("cup b")
    for name in ["pot.svg", "wheel.svg"] { expect read_file("a/{name}") == read_file("b/{name}") }
  })
}

test "a bad turn is a mistake in the file, and nothing is saved" with scenarios {
  (lines, expected) = each(
    ("stamp tooth triangle 9x8 turn 181", "line 3"),
    ("stamp tooth triangle 9x8 turn 180\nstamp willow leaf 9x16 turn 22.5", "line 4"),
    ("stamp tile square 10x10 turn 90 turn 90", "line 3"),
  )
  with_tool(() => {
    expect refusal_of("{samples.mug}{lines}\n").contains(expected)
  })
}

// The tile fits at 45 and 55.
test "the nearest place for a ring is measured from its rounded center" with scenarios {
  with_tool(() => {
    expect refusal_of("{samples.bicone}stamp tile square 10x10\nring tile along 50.4\n")
      .contains("nearest is along 45.0")
  })
}

test "both saved drawings are of the plan that's printed" with scenarios {
  pot = pot_file.parse("symmetry 5\n{cup}") catch _ { panic("the cup is well formed") }
  plan = search.best_plan(pot)
  with_tool(() => {
    expect run_command("cup out").exit_code == 0
    expect run_command("cup out -s 5").stdout == report.text(plan)
    expect read_file("out/pot.svg") == picture.draw(plan)
    expect read_file("out/wheel.svg") == wheel.draw(plan)
  })
}

test "each mistake has its message and exit code" with scenarios {
  with_tool(() => {
    write_file("bad", "point 0 80\ngap\n")
    expect run_command("bad out")
      == CommandResult { exit_code: 1, stderr: "bands: bad: line 2: expected `gap MM`\n" }
    expect run_command("x out")
      == CommandResult { exit_code: 2, stderr: "bands: \"x\": no such file or folder\n" }
    expect run_command("cup out -s 0")
      == CommandResult { exit_code: 2, stderr: "bands: --symmetry must be 1 to 360 (see --help)\n" }
  })
}

test "a shape with no area is a mistake in the file, and nothing is saved" with scenarios {
  with_tool(() => {
    expect refusal_of("point 0 40\npoint 20 40\nshape slash 0,0 1,1 2,2\nstamp tile slash 10x10\n")
      == "bands: refused.pot: line 3: the shape's corners all lie on one straight line\n"
  })
}

test "saves the drawings in a new folder, and escapes the names in them" with scenarios {
  with_tool(() => {
    write_file("odd", cup.replace("Cup", "<Cup> & co"))
    expect run_command("odd new/out").exit_code == 0
    drawing = read_file("new/out/pot.svg") else ""
    expect drawing.contains("<title>&lt;Cup&gt; &amp; co</title>") and drawing.contains("box")
    expect (read_file("new/out/wheel.svg") else "").contains("&amp; co: dividing wheel</title>")
  })
}

test "a drawing never replaces the pot's own file" with scenarios {
  with_tool(() => {
    name = each("pot.svg", "wheel.svg")
    write_file(name, cup)
    expect run_command("{name} .")
      == CommandResult { exit_code: 3, stderr: "bands: {name} would replace the pot's own file\n" }
    expect read_file(name) == cup
  })
}

test "a folder that can't be made is reported, and no plan is printed" with scenarios {
  with_tool(() => {
    write_file("taken", "")
    result = run_command("cup taken")
    expect result.exit_code == 3 and result.stdout == "" and result.stderr.contains("taken")
  })
}

test "a run that's cut short doesn't leave its picture beside an earlier wheel" with scenarios {
  with_tool(() => {
    expect run_command("cup out").exit_code == 0
    (old_picture, old_wheel) = (read_file("out/pot.svg"), read_file("out/wheel.svg"))
    _ = sim.pause_at_file_operation(
      each(1..=60),
      1m,
      () => run_command("cup out -s 5"),
      _ => {
        expect read_file("out/pot.svg") == old_picture or read_file("out/wheel.svg") != old_wheel
      },
    )
  })
}

// Returns the symmetries that the folder's drawings are for. A blank wheel is for none.
fn symmetries_drawn() -> Set<Int> {
  var found = Set<Int>()
  pot_svg = read_file("out/pot.svg") else panic("there's a picture")
  found.add(drawings.between(pot_svg, "symmetry ", ",").to_int() else panic("it's a number"))

  wheel_svg = read_file("out/wheel.svg") else panic("there's a wheel")
  if not wheel_svg.is_empty() { found.add(wheel_svg.count("d=\"M0 0L")) }
  found
}

test "whatever fails, the drawings that are left are of one plan" with scenarios {
  with_tool(() => {
    expect run_command("cup out").exit_code == 0
    result = simulate(() => run_command("cup out -s 5"))
    expect symmetries_drawn().size == 1
    if result.exit_code == 0 {
      expect symmetries_drawn() == Set.of([5]) and read_file("out/wheel.svg") != ""
    }
  })
}

test "two runs at once leave the drawings of one or the other" with scenarios {
  with_tool(() => check_concurrent("cup out -s 4", "cup out -s 5"))
}
