// Phrases that several screens share.
import ../rules/cases { Case }
import ../rules/register { Stage }
import ../rules/review { Work }

pub fn work_summary(all_work: [Work]) -> Text { all_work.map(work => work.name).join("; ") }

pub fn status(case: Case, stage: Stage) -> Text { case.decision?.outcome.label else stage.label }
