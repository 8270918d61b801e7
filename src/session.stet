// Answers the lines that the user types, and remembers the settings between them.
import unicode
import ./experiment
import ./features { Feature }
import ./recording { Recording }
import ./report
import ./run_settings { Key, Refusal, Settings }
import ./trading

// A command is a line's last word, so it can be typed after the settings that the prompt offers.
table Command | description: Str {
  pick        | "choose the features from a list"
  help        | "show this page"
  quit        | "leave"
}

pub type Reply = results(Text) | help(Text) | pick | quit

pub type Session { recorded: Recording, pub readonly settings: Settings }

pub fn Session.new(take recorded: Recording) -> Session {
  settings = Settings { chosen: features.available(recorded.coverage) }
  Session { recorded, settings }
}

pub fn Session.available(self) -> List<Feature> { features.available(@recorded.coverage) }

pub fn Session.choose(edit self, take chosen: List<Feature>) {
  require not chosen.is_empty()

  @settings.chosen = chosen
}

// Whether `text` is the report of a run of this recording with the current settings. Any trades
// come after the results, which aren't given the terms.
spec fn Session.is_report(self, text: Str) -> Bool {
  @settings.experiment(@recorded) returns asked
    and experiment.run(@recorded, asked) is some(results)
    and @settings.trading_terms() returns trading_terms
    and match trading_terms {
      none => text == report.describe_results(results, asked)
      some(given) => text
        == report.describe_results(results, asked) + report.describe_trades(
          trading.run(@recorded, results.fold_results, asked.timing(), given),
          given,
        )
    }
}

// Whether the words are valid settings with no command, and their folds fit in the recording.
spec fn Session.can_run(self, words: [Str]) -> Bool {
  Command.from_name(words.last() else "") is none
    and @settings.changed_by(words, @available()) returns changed
    and (changed.threshold is none or changed.delay < changed.horizon)
    and changed.experiment(@recorded) returns asked
    and @recorded.period() is some(period)
    and asked.layout.fits(period)
}

// A line that's refused changes no setting.
pub fn Session.respond(edit self, line: Str, has_menu: Bool) -> Reply {
  claim if fails { identical(self, old self) }
  claim identical(@recorded, old @recorded)

  // A line that isn't a command is either refused or run, with the settings that it asks for.
  claim if succeeds {
    (result is :results(_)) == (Command.from_name(line.words().list().last() else "") is none)
  }

  claim if succeeds and result is :results(text) { @is_report(text) }
  claim if succeeds and result is :results(_) {
    (old @settings).changed_by(line.words().list(), @available()) returns changed
      and @settings == changed
  }

  // A good line is never refused, and asking for help changes nothing.
  claim if (old self).can_run(line.words().list()) { succeeds }
  claim if succeeds and result is :help(_) { identical(self, old self) }

  words = line.words().list()
  match Command.from_name(words.last() else "") {
    some(:pick) if not has_menu => fail Refusal {
      message: "there's no menu here, so write features=NAME,NAME",
    }
    some(:pick) => {
      @settings = @settings.changed_by(words[..words.size - 1], @available())
      :pick
    }
    some(:help) => :help(@help())
    some(:quit) => :quit
    none => :results(@run(words))
  }
}

fn Session.run(edit self, words: [Str]) -> Text {
  changed = @settings.changed_by(words, @available())
  asked = changed.experiment(@recorded)
  trading_terms = changed.trading_terms()
  results = experiment.run(@recorded, asked) else fail run_settings.too_short(@recorded)
  @settings = changed

  scores = report.describe_results(results, asked)
  given = trading_terms else return scores
  ledger = trading.run(@recorded, results.fold_results, asked.timing(), given)
  scores + report.describe_trades(ledger, given)
}

fn help_row(name: Str, description: Str) -> List<Text> { ["  {name}", description] }

pub fn Session.describe_features(self) -> Text {
  offered = @available().map(feature => help_row(feature.name, feature.description))
  "This recording has these features:\n{unicode.format_table(offered, [])}"
}

fn Session.help(self) -> Text {
  settings = Key.all.map(key => help_row(key.name, key.description))
  commands = Command.all.map(command => help_row(command.name, command.description))
  """
    Each line is a run. Its NAME=VALUE words change these settings:
    {unicode.format_table(settings, [])}
    {@describe_features()}
    A line that ends with one of these words isn't run:
    {unicode.format_table(commands, [])}
    """
}
