test "the demo includes, excludes and suggests" {
  expect browse(["AU", "-Death"]) == [
    "4 stories",
    "  Two Sugars",
    "  Low Orbit",
    "  Crew Manifest",
    "  Mended",
    "Narrow by",
    "  Fluff: 2 with, 2 without",
    "  Space AU: 2 with, 2 without",
    "  Angst: 1 with, 3 without",
  ]
}

test "the demo refuses a misspelled tag" {
  expect browse(["-Deth"]) fails UnknownTag { name: "Deth" }
}
