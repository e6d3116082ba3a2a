// Takes the summaries that a plan names, and says which mirrors can be used and why the rest can't.
import cli
import io
import ./advice { Offer }
import ./mirrors
import ./named_summary
import ./outcome { Trouble, exit_too_short, exit_trouble }
import ./summary { FileNumber, Summary }
import ./transfers { Peer }

// In both of these, `place` is the mirror's position in my order of preference.
data Loaded { place: Size, name: Text, summary: Summary }
pub data LeftOut { place: Size, exit_code: u8, message: Text }

// Returns the mirrors that were worked out and those that weren't, each in my order of preference.
pub fn of_mirrors(mine: [FileNumber], named: [cli.File]) -> (List<Peer>, List<LeftOut>) {
  proved require mine.is_sorted(), mine.all_distinct(file => file)

  (loaded, unreadable) = load_all(without_repeated_names(named))
  var peers = List<Peer>(), left_out = unreadable
  for at, finding in mirrors.work_out(mine, loaded.map(mirror => mirror.summary)) {
    mirror = loaded[at]
    match finding {
      :worked_out(known) => peers.push(Peer { name: mirror.name, differing: known.differing })
      :inconsistent => left_out.push(mirror.as_inconsistent())
      :too_short(at_least) => left_out.push(mirror.as_too_short(at_least))
    }
  }

  (peers, left_out.sorted_by(mirror => mirror.place))
}

fn without_repeated_names(named: [cli.File]) -> List<cli.File> {
  var files = List<cli.File>()
  for file in named {
    if not files.any(earlier => earlier.text() == file.text()) { files.push(file) }
  }

  files
}

fn load_all(files: [cli.File]) -> (List<Loaded>, List<LeftOut>) {
  var loaded = List<Loaded>(), unreadable = List<LeftOut>()
  for place, file in files {
    match contents_of(file) {
      :summary(sent) => loaded.push(Loaded { place, name: file.text(), summary: sent })
      :unreadable(message) => unreadable.push(LeftOut { place, exit_code: exit_trouble, message })

      // Its files may be ones that I dropped, so a plan without it could fetch them.
      :list => fail Trouble {
        message: "{file.text()}: it's a list, and not a summary. "
          + "Each list to skip needs its own --skip",
      }
    }
  }

  (loaded, unreadable)
}

type Contents = summary(Summary) | list | unreadable(message: Text)

fn contents_of(file: cli.File) -> Contents {
  {
    var opened = named_summary.open(file)
    if opened.is_list() { :list } else { :summary(opened.read()) }
  } catch e {
    match e {
      Trouble(trouble) => :unreadable(trouble.message)
      io.Error(error) => :unreadable(error.unquoted())
    }
  }
}

fn Loaded.as_inconsistent(self) -> LeftOut {
  message = "{@name}: the summary is {advice.inconsistency}. Make it again from its mirror's list"
  LeftOut { place: @place, exit_code: exit_trouble, message }
}

fn Loaded.as_too_short(self, at_least: Size) -> LeftOut {
  offer = Offer { name: @name, capacity: @summary.capacity() }
  message = "{@name}: {advice.for_too_short([offer], at_least)}"
  LeftOut { place: @place, exit_code: exit_too_short, message }
}
