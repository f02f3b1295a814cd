// Reads the command line and the survey, and prints the report.
import cli
import io
import system
import unicode { nfc }
import ./calendar { LocalTime }
import ./mistake { Mistake }
import ./plan
import ./report
import ./survey { Survey }

// Finds where and when to set a drift net, so that it stays spread and clears known snags.
type Command =
  | plan(survey: cli.File)  // try every proposed place and time
  // show how the net lies during one drift
  | follow(survey: cli.File, place: Text, time: LocalTime)

Command is cli.Cli

// Each report is made from the right outcomes for the survey that was read.
claim before report.of_plan(outcomes, practice, allowance) {
  last Survey.read returned survey
    and plan.answers_all(outcomes, survey)
    and practice == survey.fishery.practice
    and allowance == survey.allowance
}

claim before report.of_trial(trial, practice, allowance) {
  last Survey.read returned survey
    and any place in survey.places { plan.is_trial_of(trial, survey, place, trial.outcome.start) }
    and practice == survey.fishery.practice
    and allowance == survey.allowance
}

// Returns true if a drift is recommended.
fn run(command: Command) -> Bool {
  claim before report.of_trial(trial, _, _) {
    command is :follow(_, name, start)
      and nfc(trial.outcome.place) == nfc(name)
      and trial.outcome.start == start
  }

  match command {
    :plan(file) => {
      survey = read_survey(file)
      outcomes = plan.try_all(survey)
      print(report.of_plan(outcomes, survey.fishery.practice, survey.allowance))
      plan.find_best(outcomes) is not none
    }
    :follow(file, name, start) => {
      survey = read_survey(file)
      place = survey.places.first_where(place => nfc(place.name) == nfc(name))
        else fail Mistake { message: "the survey has no place named {name}" }
      trial = plan.try_one(survey, place, start)
      print(report.of_trial(trial, survey.fishery.practice, survey.allowance))
      trial.outcome.trip is not none
    }
  }
}

fn read_survey(file: cli.File) -> Survey { Survey.read(io.read_text(file.path())) }

fn print(text: Str) {
  for line in text.lines() { Console.print(line) }
}

fn main() -> u8 {
  command = cli.read<Command>("driftnet") catch e { return cli.report(e) }
  is_recommended = run(command) catch e {
    return match e {
      io.Error(error) => io.report(2, "driftnet: {error}")
      Mistake(mistake) => io.report(2, "driftnet: {system.unquoted_line(mistake.message)}")
    }
  }

  if is_recommended { 0 } else { 1 }
}
