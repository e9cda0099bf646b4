// Setups and steps that the rules' tests share.
import ./search { Survey }
import ./setup { Setup }

pub fn finished_survey(setup: Setup) -> Survey {
  var survey = Survey(setup)
  while not survey.is_finished() { survey.look_closer() }
  survey
}
