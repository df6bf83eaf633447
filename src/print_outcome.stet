// How pressing P went, and what the screen says about that. main does the printing.
import ./app { no_posters }
import ./sheet { Sheet }
import ./survey { Survey }

pub type Outcome =
  | written(Counts)
  | not_written(reason: Text)
  | nothing_to_print
  | old_file_removed
  | old_file_not_removed(reason: Text)

pub type Counts { posters: Size, trapped: Size, crowded: Size, bare_landings: Size }

// `crowded` is the number of posters that lack a sign.
pub fn Counts.new(sheets: [Sheet], crowded: Size, survey: Survey) -> Counts {
  Counts {
    posters: sheets.size,
    trapped: sheets.count(sheet => sheet.instructions.is_empty()),
    crowded,
    bare_landings: survey.findings.count(finding => finding.problem is :landing_has_no_poster(_)),
  }
}

pub fn Outcome.describe(self) -> Text {
  match self {
    :written(counts) => {
      posters = counts.posters.with_noun("poster", "posters")
      "Wrote {posters} to posters.html in the plan's folder. Print it from a browser.\n"
        + counts.warnings()
    }
    :not_written(reason) => "The posters weren't written: {reason}"
    :nothing_to_print => no_posters
    :old_file_removed => "There are no posters, so the old posters.html was removed."
    :old_file_not_removed(reason) =>
      "There are no posters, but the old posters.html couldn't be removed:\n{reason}"
  }
}

fn Counts.warnings(self) -> Text {
  var text = ""
  if @trapped > 0 {
    text.add("{@trapped.with_noun("poster has", "posters have")} no way out. ")
  }

  if @crowded > 0 {
    text.add("{@crowded.with_noun("poster lacks", "posters lack")} a sign. ")
  }

  if @bare_landings > 0 {
    text.add("{@bare_landings.with_noun("landing has", "landings have")} no poster.")
  }

  text
}
