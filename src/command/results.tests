// What a test expects a run of the command to give.
import server/scenarios { CommandResult }

pub fn refused(message: Str) -> CommandResult {
  CommandResult { exit_code: 2, stderr: "landfill-check: {message}\n" }
}

// In the report's order. The headings are spelled out here, so as not to take the program's word.
const headings: List<Text> = [
  "Overfill", "Steep faces", "Thin cover", "Hollows", "Possible hollows", "Spikes set aside",
  "Unsurveyed",
]

// A run that prints exactly this report, once the sections that list nothing are put back into it.
pub fn reported(exit_code: Int, brief: Str) -> CommandResult {
  given = brief.split_text("\n\n").map(section => "{section}")
  summary = given[0]
  var sections: List<Text> = [summary], next = 1
  for heading in headings {
    if given[next].starts_with("{heading}:") {
      sections.push(given[next])
      next += 1
    } else if heading == "Thin cover" and summary.contains("cover checked on 0") {
      sections.push("Thin cover: not checked, with no surveyed waste to measure from")
    } else if heading != "Possible hollows" {
      sections.push("{heading}: none")
    }
  }

  CommandResult { exit_code, stdout: "{(sections + given[next..]).join("\n\n")}\n" }
}
