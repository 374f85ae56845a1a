// Finds where a pipe has bent between two elevation surveys.

import ./survey { Survey, Flaw }

export fn check_survey(survey: Survey) -> Flaw? { survey.flaw() }
