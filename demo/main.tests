test "the demo includes, excludes and suggests" {
  expect browse(["AU", "-Death"]) == [
    "4 stories",
    "  Two Sugars",
    "  Low Orbit",
    "  Crew Manifest",
    "  Mended",
    "Narrow by",
    "  Fluff: 2 with, 2 without",
    "  Space AU: 2 with, 2 without",
    "  Angst: 1 with, 3 without",
  ]
}

test "the demo has groups, suggests from a branch and offers to widen a group" {
  expect browse(["any:Space AU,H/C", "-Death", "from:AU", "widen:1:AU"]) == [
    "4 stories",
    "  Low Orbit",
    "  The Long Way Home",
    "  Crew Manifest",
    "  Mended",
    "Narrow by",
    "  Found Family: 2 with, 2 without",
    "  Slow Burn: 2 with, 2 without",
    "  Hurt/Comfort: 2 with, 2 without",
    "Narrow within Alternate Universe",
    "  Space AU: 2 with, 2 without",
    "Widen group 1 within Alternate Universe",
    "  Coffee Shop AU: 5 if added",
  ]
}

test "the demo refuses a misspelled tag" {
  expect browse([each("-Deth", "any:AU,Deth", "from:Deth", "widen:1:Deth")]) fails UnknownTag {
    name: "Deth",
  }
}

test "the demo says how to ask for offers" {
  expect browse([each("widen:AU", "widen:one:AU", "widen:0:AU")]) fails BadWiden { .. }
}

test "the demo lists near misses as they were typed, and none that's excluded" {
  arguments: List<Text> = ["angst", "any:coffee shop au,H/C", "-Death"]
  page: List<Text> = [
    "0 stories",
    "Almost what you asked for",
    "  Two Sugars, without angst",
    "  Low Orbit, without any of coffee shop au, H/C",
    "  The Long Way Home, without angst",
    "  Mended, without angst",
  ]

  expect browse(arguments + ["near:10"]) == page
  expect browse(arguments + ["near:1"]) == page[..3]
}

test "the demo says how to ask for near misses" {
  expect browse([each("near:", "near:ten", "near:-1")]) fails BadNear { .. }
}
