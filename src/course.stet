// The exercises, in the order that they teach the rules.
import ./exercise { Exercise, Marker }
import ./tract { Deed, Tract }

pub const exercises: List<Exercise> = [
  Exercise {
    title: "The Short Tract",
    road: "Mill Road",
    story: "A farmer sold 120 ft and 80 ft from a tract that proves to be less than 200 ft "
      + "wide. The earlier deed gets its full measure. Which came first?",
    hints: [
      "The iron pipe is exactly 80 ft from the east corner. Whose deed is for 80 ft?",
      "Select Bell with ↓, and press e to make that sale earlier.",
    ],
    tract: Tract {
      on_paper: 200,
      measured: 188.40,
      deeds: [
        Deed { buyer: "Ames", description: :from_west(0, 120) },
        Deed { buyer: "Bell", description: :from_east(0, 80) },
      ],
    },
    markers: [Marker { name: "Iron pipe", station: 108.40 }],
  },
  Exercise {
    title: "More or Less",
    road: "Orchard Lane",
    story: "This tract is longer than its papers say. Each deed is for all but the "
      + "neighbors' share, so each one calls for the surplus. Who got it?",
    hints: [
      "Abbot holds just 100 ft, and the line at 210 ft is measured in Cole's deed.",
      "Cole has the surplus, so Cole came before Bell. Abbot got none of it.",
    ],
    tract: Tract {
      on_paper: 300,
      measured: 309.60,
      deeds: [
        Deed { buyer: "Abbot", description: :all_but(0, 200) },
        Deed { buyer: "Bell", description: :all_but(100, 90) },
        Deed { buyer: "Cole", description: :all_but(210, 0) },
      ],
    },
    markers: [
      Marker { name: "Cedar post", station: 100 },
      Marker { name: "Set stone", station: 210 },
    ],
  },
  Exercise {
    title: "Sold Twice",
    road: "Tanner's Pike",
    story: "The tract measures true, but a careless clerk sold three strips of it twice "
      + "over. Each disputed strip went to whoever bought it first.",
    hints: [
      "Take one dispute at a time. Its marker stands at the edge of the winner's call.",
      "Crane came before both neighbors, and Boyd came before Alder.",
    ],
    tract: Tract {
      on_paper: 330,
      measured: 330,
      deeds: [
        Deed { buyer: "Alder", description: :from_west(0, 99) },
        Deed { buyer: "Boyd", description: :from_west(82.50, 99) },
        Deed { buyer: "Crane", description: :from_east(66, 99) },
        Deed { buyer: "Dunn", description: :from_east(0, 82.50) },
      ],
    },
    markers: [
      Marker { name: "Blazed oak", station: 82.50 },
      Marker { name: "Axle", station: 165 },
      Marker { name: "Fence post", station: 264 },
    ],
  },
  Exercise {
    title: "All on One Day",
    road: "Plat Street",
    story: "No order of sales will reach these markers. Lots created together, in one "
      + "subdivision, share any error in proportion. Press → to nest them.",
    hints: [
      "The first lot is 3.43% short, and so is the whole tract.",
      "Nest Birch with Avery, and then nest Cobb with them both.",
    ],
    tract: Tract {
      on_paper: 300,
      measured: 289.70,
      deeds: [
        Deed { buyer: "Avery", description: :from_west(0, 100) },
        Deed { buyer: "Birch", description: :from_west(100, 50) },
        Deed { buyer: "Cobb", description: :from_east(0, 150) },
      ],
    },
    markers: [
      Marker { name: "Brass cap", station: 96.57 },
      Marker { name: "Iron pin", station: 144.85 },
    ],
  },
  Exercise {
    title: "Nobody's Ground",
    road: "Gore Road",
    story: "Two deeds run from the west corner and two from the east. Ground that no sale "
      + "calls for stays unsold, and a marker may stand at its edge.",
    hints: [
      "Two markers fit one deed's own words. The third fits none, so it was prorated.",
      "Brook came before Ash. Carr and Dale were created together.",
    ],
    tract: Tract {
      on_paper: 320,
      measured: 334.25,
      deeds: [
        Deed { buyer: "Ash", description: :from_west(0, 90) },
        Deed { buyer: "Brook", description: :from_west(75, 85) },
        Deed { buyer: "Carr", description: :from_east(60, 100) },
        Deed { buyer: "Dale", description: :from_east(0, 70) },
      ],
    },
    markers: [
      Marker { name: "Gun barrel", station: 75 },
      Marker { name: "Stone pile", station: 160 },
      Marker { name: "Iron pin", station: 268.37 },
    ],
  },
  Exercise {
    title: "The Last Stone",
    road: "Quarry Road",
    story: "One deed was sold alone, and the rest were platted together. The plow has taken "
      + "every marker but one, and that one is enough.",
    hints: [
      "180 ft on paper became 171.27 ft. How wide a plat loses 13.10 ft at that rate?",
      "Drake was satisfied first. The other three shared what was left.",
    ],
    tract: Tract {
      on_paper: 400,
      measured: 386.90,
      deeds: [
        Deed { buyer: "Adair", description: :from_west(0, 110) },
        Deed { buyer: "Blake", description: :from_west(110, 70) },
        Deed { buyer: "Cross", description: :from_west(180, 90) },
        Deed { buyer: "Drake", description: :from_east(0, 130) },
      ],
    },
    markers: [Marker { name: "Set stone", station: 171.27 }],
  },
  Exercise {
    title: "The Chapel Lot",
    road: "Chapel Hill",
    story: "The chapel's deed lies wholly inside Baird's, and the tract runs long. There "
      + "were two subdivisions. Did the chapel keep its ground?",
    hints: [
      "A subdivision shares ground lost to an earlier deed, just as it shares a shortage.",
      "The chapel came before Agnew and Baird's plat. Dove and Ellis shared the surplus.",
    ],
    tract: Tract {
      on_paper: 380,
      measured: 391.30,
      deeds: [
        Deed { buyer: "Agnew", description: :from_west(0, 80) },
        Deed { buyer: "Baird", description: :from_west(80, 160) },
        Deed { buyer: "Chapel", description: :from_west(140, 50) },
        Deed { buyer: "Dove", description: :from_west(240, 80) },
        Deed { buyer: "Ellis", description: :from_east(0, 60) },
      ],
    },
    markers: [
      Marker { name: "Iron pin", station: 63.33 },
      Marker { name: "Wall corner", station: 190 },
      Marker { name: "Brass cap", station: 326.46 },
    ],
  },
  Exercise {
    title: "Short, Yet Unsold",
    road: "Ferry Road",
    story: "Burke's deed was measured from the far corner. So a tract that's too short for "
      + "its five buyers may still have ground that nobody bought.",
    hints: [
      "Neither marker fits a deed's own words, so each lies inside a subdivision.",
      "Nest Allen with Burke, and Chase with Doyle. Then ask when Eaton bought.",
    ],
    tract: Tract {
      on_paper: 420,
      measured: 402.75,
      deeds: [
        Deed { buyer: "Allen", description: :from_west(0, 70) },
        Deed { buyer: "Burke", description: :from_east(255, 95) },
        Deed { buyer: "Chase", description: :from_west(165, 80) },
        Deed { buyer: "Doyle", description: :from_west(245, 65) },
        Deed { buyer: "Eaton", description: :from_east(0, 110) },
      ],
    },
    markers: [
      Marker { name: "Locust stake", station: 62.68 },
      Marker { name: "Rail spike", station: 235.48 },
    ],
  },
  Exercise {
    title: "Between Two Plats",
    road: "Depot Street",
    story: "Clark's lot lies between two subdivisions, and overlaps them both. Only one "
      + "order of those three sales explains all of the markers.",
    hints: [
      "The drill hole is on Dixon's own west line, so Clark lost that dispute.",
      "Dixon and Ewing's plat came first, then Clark, and then Arden and Bryce's plat.",
    ],
    tract: Tract {
      on_paper: 450,
      measured: 441.15,
      deeds: [
        Deed { buyer: "Arden", description: :from_west(0, 90) },
        Deed { buyer: "Bryce", description: :from_west(90, 110) },
        Deed { buyer: "Clark", description: :from_east(180, 90) },
        Deed { buyer: "Dixon", description: :from_west(250, 95) },
        Deed { buyer: "Ewing", description: :from_east(0, 105) },
      ],
    },
    markers: [
      Marker { name: "Iron pipe", station: 77.02 },
      Marker { name: "Drill hole", station: 250 },
      Marker { name: "Granite post", station: 340.80 },
    ],
  },
  Exercise {
    title: "The Courthouse Fire",
    road: "County Road",
    story: "The dates burned with the courthouse. Six deeds and two markers are left, and "
      + "nobody recalls how many sales there were.",
    hints: [
      "The axle is midway between Evans's west line and the east corner.",
      "Evans and Frost were platted together, and so were Bates, Crowe and Dodd.",
      "The plat of three came last, and lost ground at both of its ends.",
    ],
    tract: Tract {
      on_paper: 528,
      measured: 511.45,
      deeds: [
        Deed { buyer: "Acker", description: :from_west(0, 99) },
        Deed { buyer: "Bates", description: :from_east(346.50, 82.50) },
        Deed { buyer: "Crowe", description: :from_west(181.50, 66) },
        Deed { buyer: "Dodd", description: :from_west(247.50, 115.50) },
        Deed { buyer: "Evans", description: :from_east(82.50, 99) },
        Deed { buyer: "Frost", description: :from_east(0, 99) },
      ],
    },
    markers: [
      Marker { name: "Charred post", station: 171.17 },
      Marker { name: "Axle", station: 420.70 },
    ],
  },
]
