// The two pages that are only read: the rules and the worked arithmetic.
import extra/term_ui as ui
import ./attempt { Attempt }
import ./palette
import ./worksheet { Section }

const rules: List<Section> = [
  Section {
    heading: "Your job",
    lines: [
      "A strip of land along a road was sold off long ago. The deeds survive, and so do a few "
        + "corner markers, but the dates are lost. Arrange the sales so that a boundary falls "
        + "exactly on every marker. Any such arrangement wins. On the puzzle, press t to go to a "
        + "practice tract, from 100 to 399.",
    ],
  },
  Section {
    heading: "Earlier deeds are satisfied first",
    lines: [
      "A deed calls for ground by measuring from the west or east corner, and gets whatever of it "
        + "is still unsold. What no sale calls for is a gap.",
    ],
  },
  Section {
    heading: "Lots created together share any error",
    lines: [
      "Neighboring deeds can be nested into one sale, called a subdivision or a plat. It gets all "
        + "the unsold ground between its outermost lines, and its lots share that in proportion to "
        + "their widths on paper.",
      "Shares are rounded to the hundredth. When they don't add up, a lot gains or loses a "
        + "hundredth, which can move a line onto a marker.",
      "Neighbors meet at a line or overlap in part, on paper. A deed that on paper lies wholly "
        + "inside another is always sold alone, never nested.",
    ],
  },
  Section {
    heading: "These rules are simplified",
    lines: [
      "For one, a subdivision shares ground that it lost to an earlier deed.",
      "Real boundaries also depend on recording, possession and local law.",
    ],
  },
]

pub fn show_rules() {
  ui.panel("The rules", height: :fill, () => show_sections("rules", rules))
}

pub fn show_arithmetic(attempt: Attempt) {
  subject = if attempt.is_solved() {
    "your solution"
  } else {
    "this arrangement, which misses a marker"
  }

  ui.panel("Worked arithmetic for {subject}", height: :fill, () => {
    show_sections("arithmetic", worksheet.work_out(attempt.exercise, attempt.arrangement))
  })
}

fn show_sections(name: Str, sections: [Section]) {
  ui.scroll(name, () => ui.column(gap: 1, () => {
    for section in sections {
      ui.column(() => {
        ui.text(section.heading, style: palette.heading)
        ui.column(padding: (1, 0), () => ui.text(section.lines.join("\n")))
      })
    }
  }))
}
