// Decides how each run of a list is written.

import ./catalog { Catalog, NoPattern }
import ./fields { Skeleton }
import ./joiner { Joiner }
import ./look_alikes { LookAlikes }
import ./phrase { Phrase }
import ./runs { DateRange, ends_of }
import ./words { Words }

pub data Entry { run: DateRange, phrase: Phrase }

pub data Layout { entries: List<Entry> }

pub data Planner { catalog: read Catalog, look_alikes: LookAlikes }

pub fn Planner.lay_out(self, runs: [DateRange], fields: Skeleton) -> Layout fails NoPattern {
  Layout { entries: runs.map(run => @entry(run, fields)) }
}

fn Planner.entry(self, run: DateRange, fields: Skeleton) -> Entry fails NoPattern {
  var phrase = if ends_of(run).first_unshared(fields) is some(unit) {
    @catalog.range(fields, unit)
  } else {
    @catalog.single(fields)
  }

  @look_alikes.tell_apart_in(edit phrase)
  Entry { run, phrase }
}

pub fn Layout.write(self, words: Words, joiner: Joiner) -> Text {
  joiner.join(@entries.map(entry => entry.write(words)))
}

fn Entry.write(self, words: Words) -> Text {
  ends = ends_of(@run)
  words.fill(@phrase, ends.start, ends.end)
}
