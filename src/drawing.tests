import ./sketch { sketch }

test "it draws the pieces, their foundations, a bolted slab and her path" {
  site = sketch([
    "AA^.. ..^..",
    "A..BB ...BB",
    "...BB AA.BB",
    "..CC. A..CC",
  ])
  expect draw(site) == [
    `The site                  The plan`,
    `┌───────┬───┬───────┐     ┌───────┬───┬───────┐`,
    `│ A   A │/^\│       │     │       │/^\│       │`,
    `│   ┌───┴─∩─┼───────┤     │   ·   └─∩─┼───────┤`,
    `│ A │    ░░░│#B###B#│     │           │#b###b#│`,
    `├───┘   ·░░░│#######│     ├───────┐   │#######│`,
    `│ a  ░a░░░░░│#B###B#│     │ a   a │   │#b###b#│`,
    `│   ·░░░┌───┴───┬───┤     │   ┌───┘   ├───────┤`,
    `│ a  ░░░│ C   C │ c │     │ a │       │ c   c │`,
    `╵   ·   └───────┘   ╵     └───┘   ·   └───────┘`,
    `= street ============     = street ============`,
  ]
}
