// legends FILE --precision STEP [--bands N] [--require BOUNDARY]... [--csv]
import cli
import io
import system
import tasks
import ./atlas { Atlas }
import ./columns { Layout }
import ./culprit { Culprit }
import ./labels { LabelForm }
import ./legend { BandCount }
import ./limit { Limit, Limits }
import ./map_table
import ./offer
import ./refusal { Refusal }
import ./regions
import ./report
import ./scale { Precision }
import ./typed { TypedNumber }

// Offers round, honest legends for a shaded map, from a CSV file of regions and values.
data Options {
  file: cli.FileOrDash,
  precision: Precision,  // what figures are rounded to when they're printed, such as 0.1, 1 or 10
  bands: BandCount = 5,  // how many color bands the map has
  required: List<TypedNumber>,  // a boundary that has to appear, such as the national average
  min_regions: Limit?,  // the fewest regions in a band: a count, or a share such as 5%
  max_regions: Limit?,  // the most regions in a band whose figures aren't all equal
  name: Text?,  // the column of region names, if it isn't the first
  value: Text?,  // the column of values, if the file has more than two
  missing: List<Text>,  // a cell that means no data, besides a blank, NA and N/A
  closed_labels: Bool,  // label a band "900 to 1,199" instead of "900 to under 1,200"
  csv: Bool,  // print each region's figure and bands as CSV, for a mapping tool
}

Options is cli.Cli {
  file as "FILE",
  precision as "-p --precision STEP",
  bands as "-b --bands N",
  required as "-r --require BOUNDARY",
  min_regions as "--min-regions LIMIT",
  max_regions as "--max-regions LIMIT",
  name as "--name COLUMN",
  value as "--value COLUMN",
  missing as "--missing MARK"
}

fn Options.label_form(self) -> LabelForm {
  claim (result is :closed) == @closed_labels  // run's claims rely on this function too.

  if @closed_labels { :closed } else { :half_open }
}

fn read_regions(options: Options) -> regions.Dataset {
  bytes = io.reader_or_stdin(options.file.path()).read_all() catch e {
    fail Refusal.unreadable_file(e)
  }

  text = bytes.utf8() else fail Refusal.bad_file(:not_utf8)
  layout = Layout {
    name_column: options.name,
    value_column: options.value,
    missing_marks: options.missing,
  }

  regions.read(text, layout) catch e { fail Refusal.bad_file(e) }
}

fn run(options: Options) {
  // The atlas is made from just what the editor gave.
  claim before Atlas.new(places, precision, bands, required, limits) {
    precision == options.precision
      and bands == options.bands
      and required == options.required
      and limits.minimum == options.min_regions
      and limits.maximum == options.max_regions
      and any read_regions(_) returned found { found.regions == places }
  }

  // What's printed is that atlas, and nothing is printed without one.
  claim if succeeds {
    any Atlas.new(_, _, _, _, _) returned map {
      io.printed() is some(output)
        and if options.csv {
          map_table.is_region_table(output, map, options.label_form())
        } else {
          any read_regions(_) returned found {
            output == report.comparison(map, found.columns, options.label_form())
          }
        }
    }
  }

  claim if not Atlas.new returned _ { io.printed() == "" }

  // Exit code 1 means that no legend exists, and never that Python went wrong.
  claim if fails Refusal(why) and why.exit_code() == 1 { Atlas.new failed atlas.Impossible(_) }

  dataset = read_regions(options)
  limits = Limits { minimum: options.min_regions, maximum: options.max_regions }
  map = Atlas(dataset.regions, options.precision, options.bands, options.required, limits) catch e {
    fail match e {
      atlas.Impossible(why) => Refusal.impossible(why)
      Culprit(culprit) => Refusal.too_many_digits(culprit)
      scale.WrongRounding(_) => Refusal.wrong_rounding
      offer.WrongAnswer(_) => Refusal.wrong_search
      NoAnswer(_) => Refusal.no_answer
    }
  }

  form = options.label_form()
  output = if options.csv {
    map_table.region_table(map, form)
  } else {
    report.comparison(map, dataset.columns, form)
  }

  io.with_stdout(print => print(output)) catch e { fail Refusal.lost_output(e) }

  // This comes last, so that a long CSV doesn't scroll it out of sight.
  if options.csv and report.rounding_section(map) is some(section) {
    io.print_error(section.trim_suffix("\n"))
  }
}

fn main() -> u8 {
  options = cli.read<Options>("legends") catch e { return cli.report(e) }

  // If Python raises an exception or its process dies, the call to it panics.
  tasks.isolated(() => run(options)) catch e {
    why = match e {
      Refusal(known) => known
      tasks.StopReport(_) => Refusal.crashed
    }

    return io.report(why.exit_code(), "legends: {system.unquoted_line(why.message())}")
  }

  0
}
