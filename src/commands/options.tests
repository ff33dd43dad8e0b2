// The options that choose layouts, seeds and gusts, with any command.
import server/scenarios { CommandResult, run_command, write_file }
import /src/edits { Edit, changed, edited }
import /src/main { each_command, printed, refused, with_tool }
import /src/samples { north_quay_file, small_file }

test "a layout gets the same answer alone as beside another" with scenarios {
  with_tool(() => {
    command = each("limits small.json --from 60", "run small.json --from 120 --wind 35")
    alone = ["sound", "worn"].map(name => run_command("{command} --layout {name}").stdout)
    expect run_command(command) == CommandResult { stdout: alone.join("\n") }
  })
}

test "--seed and --gust-factor do just what they would in the file" with scenarios {
  with_tool(() => {
    write_file("set.json", edited(small_file, [
      :set("testing.seeds", "[7]"),
      :add("testing.gust_factor", "2"),
    ]))
    (name, rest) = each_command(one_wind: "--from 90 --wind 20")
    in_file = run_command("{name} set.json {rest}")
    expect in_file.exit_code == 0
    expect in_file == run_command("{name} small.json {rest} --seed 7 --gust-factor 2")
    if name == "forecast" { expect in_file.stdout.contains("20 kt gusting 40") }
  })
}

test "a second --seed adds to the first" with scenarios {
  with_tool(() => {
    write_file("quay.json", north_quay_file)
    result = run_command("limits quay.json --layout standard --from 60 --seed 1 --seed 3 --seed 3")
    expect result == printed("""
      Wind limits of layout standard
      Mean winds up to 80 kt with a gust factor of 1.4, 2 seeds, 10 min each.

      From  Limit  First failure                 First line to part
       60°  19 kt  gangway "forward" must close  "fore breast 1" at 31 kt

      From   Wind  Seed  What fails as the wind rises
       60°  20 kt     1  gangway "forward" must close
            23 kt     1  gangway "aft" must close
            28 kt     1  gangway "forward" falls
            28 kt     1  gangway "aft" falls
            31 kt     1  line "fore breast 1" parts
            31 kt     1  line "fore breast 2" parts
            31 kt     1  line "head 1" parts
            31 kt     1  line "head 2" parts
            31 kt     1  line "aft spring 1" parts
            31 kt     1  line "aft spring 2" parts
            31 kt     1  line "fore spring 1" parts
            31 kt     1  line "fore spring 2" parts
            31 kt     1  the ship swings out of her berth
      """)
  })
}

fn quickly_tested_quay(seeds: [Int]) -> Text {
  testing = "\{\"seeds\": {seeds}, \"minutes\": 3, \"directions\": 4, \"top_speed_kt\": 50}"
  edited(north_quay_file, [:add("testing", testing)])
}

test "a second --layout adds to the first, and they come in the file's order" with scenarios {
  with_tool(() => {
    write_file("quay.json", quickly_tested_quay([1, 2]))
    layouts = "--layout mixed --layout standard --layout mixed"
    expect run_command("compare quay.json {layouts} --close-bollard B2") == printed("""
      In layout standard, line "aft breast 1" moves from bollard "B2" to "storm aft".
      In layout standard, line "aft breast 2" moves from bollard "B2" to "storm aft".
      In layout mixed, line "aft breast 1" moves from bollard "B2" to "storm aft".
      In layout mixed, line "aft breast 2" moves from bollard "B2" to "storm aft".

      Wind limits by layout, and in brackets the wind that first parts a line
      Mean winds up to 50 kt with a gust factor of 1.4, 2 seeds, 3 min each.

       From  standard    mixed
         0°  36 kt       36 kt
        90°  21 kt (35)  30 kt (31)
       180°  36 kt       37 kt
       270°  49 kt       48 kt
      Worst  21 kt (35)  30 kt (31)

      Highest limit in its worst direction: mixed
      """)
  })
}

test "a name that isn't a layout is refused, even beside one that is" with scenarios {
  with_tool(() => {
    expect run_command("check small.json --layout spare --layout sound")
      == refused(`small.json has no layout named "spare"`)
    expect run_command("check small.json --layout b --layout worn --layout a --layout b")
      == refused(`small.json has no layout named "a" or "b"`)
  })
}

type FewSeeds = Int where 1 <= it <= 3
type Choice = seed(FewSeeds) | layout(Named)
type Named = sound | worn

test "any --seed and --layout options do just what a file with only those would" (
  choices: List<Choice>,
) with scenarios {
  var options = "", seeds = List<Int>(), layouts = List<Named>()
  for choice in choices {
    match choice {
      :seed(seed) => {
        options += " --seed {seed}"
        if not seeds.has(seed) { seeds.push(seed) }
      }
      :layout(named) => {
        options += " --layout {named.name}"
        if not layouts.has(named) { layouts.push(named) }
      }
    }
  }

  left_out = Named.all.filter(named => not layouts.is_empty() and not layouts.has(named))
  var file = edited(small_file, left_out.map(named => Edit.remove("layouts.{named.name}")))
  if not seeds.is_empty() { file = changed(file, "testing.seeds", "{seeds}") }
  with_tool(() => {
    (name, rest) = each_command()
    write_file("by-hand.json", file)
    by_hand = run_command("{name} by-hand.json {rest}")
    expect by_hand.exit_code == 0
    expect run_command("{name} small.json {rest}{options}") == by_hand
  })
}

test "of an option that can't add up, the last counts" with scenarios {
  with_tool(() => {
    first = "--from 270 --wind 50 --gust-factor 2 --working-load 10"
    last = "--from 90 --wind 30 --gust-factor 1 --working-load 40"
    expect run_command("run small.json --layout sound --seed 1 {first} {last}") == printed("""
      Layout sound, wind from 90° at 30 kt gusting 30
      0 of 1 seed had a failure. The worst was seed 1.

      Gangway  Most along  Most across
      main         0.00 m       0.30 m

      Line         Peak load  Of breaking  Of working
      fore breast     148 kN          15%         37%
      fore spring       0 kN           0%          0%
      aft spring        0 kN           0%          0%
      aft breast      148 kN          15%         37%

      Fender  Of full compression
      F1                       0%
      F2                       0%
      """)
  })
}

test "--layout doesn't hide a mistake in another layout" with scenarios {
  with_tool(() => {
    write_file("full.json", changed(small_file, "bollards.middle.places", "1"))
    expect run_command("limits full.json --layout worn")
      == refused(`full.json: layouts.sound: bollard "middle" has 1 place, but gets 2 lines`)
  })
}
