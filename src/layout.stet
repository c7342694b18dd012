// Decides how each run of a list is written.

import ./catalog { Catalog, NoPattern }
import ./fields { Skeleton }
import ./joiner { Joiner }
import ./phrase { Phrase }
import ./runs { DateRange, ends_of }
import ./words { Words }

pub data Entry { run: DateRange, phrase: Phrase }

pub data Layout { entries: List<Entry> }

pub data Planner { catalog: read Catalog }

pub fn Planner.lay_out(self, runs: [DateRange], fields: Skeleton) -> Layout fails NoPattern {
  Layout { entries: runs.map(run => @entry(run, fields)) }
}

fn Planner.entry(self, run: DateRange, fields: Skeleton) -> Entry fails NoPattern {
  phrase = if ends_of(run).first_unshared(fields) is some(unit) {
    @catalog.range(fields, unit)
  } else {
    @catalog.single(fields)
  }

  Entry { run, phrase }
}

pub fn Layout.write(self, words: Words, joiner: Joiner) -> Text {
  joiner.join(@entries.map(entry => entry.write(words)))
}

fn Entry.write(self, words: Words) -> Text {
  ends = ends_of(@run)
  words.fill(@phrase, ends.start, ends.end)
}
