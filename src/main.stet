// The gearcut command: its options, the steps of each subcommand, its messages and its exit codes.
import cli
import io
import system
import ./allowables { Allowable, UnknownMaterial }
import ./drops { Drop, Percent }
import ./extraction { Extraction, Factored, Mismatch }
import ./info
import ./measures { Measure }
import ./model { Point }
import ./model_file { NotAModel }
import ./peaks
import ./ranking { Overflow }
import ./records { Damage }
import ./region { Arc, Axis, Range, Region }
import ./report
import ./result_file
import ./sample
import ./saving { Refusal }
import ./tables { Table }

// Cuts one region out of a gearbox's stress results.
type Command =
  | info(results: cli.File)              // list a result file's parts, materials and load cases
  | extract(results: cli.File, Extract)  // save a region's model, and list its highest stresses
  | show(model: cli.File, table: Table)  // print a model's points, elements, faces or loads as CSV
  | peaks(model: cli.File, PeakOptions)  // list a model's separate peaks of stress
  | sample(Sample)                       // make up a result file for a gear with 24 teeth

data Extract {
  out: cli.File,  // where to save the model
  cases: Cases,  // add this load case, times the factor
  top: Size = 10,  // how many places to list
  parts: List<u32>,  // keep only these parts
  materials: List<u32>,  // keep only these materials
  x: Range?,  // keep only elements whose center has its x in this range
  y: Range?,  // the same for y
  z: Range?,  // the same for z
  radius: Range?,  // the same for the distance from the axis
  angle: Arc?,  // the same for the angle around the axis, in degrees counterclockwise from x
  axis: Axis = Axis { x: 0.0, y: 0.0 },  // the axis, which is parallel to z
}

type Cases = List<Factored>
  where it.size > 0 and not has_repeats(it), "is needed, once for each load case"

fn has_repeats(cases: [Factored]) -> Bool {
  Set.of(cases.map(factored => factored.case_number)).size < cases.size
}

data PeakOptions {
  measure: Measure = :mises,  // the stress to rank by
  drop: Percent = 10.0,       // how far below its peak a zone reaches, from 0 to 100
  top: Size = 10,             // how many peaks to list
  limits: Allowables,         // judge this material, and exit with 4 if it's above this stress
}

type Allowables = List<Allowable>
  where Set.of(it.map(allowable => allowable.material)).size == it.size, "names a material twice"

data Sample {
  out: cli.File,              // where to save the result file
  detail: sample.Detail = 2,  // the gear has 1,296 times the cube of this many elements
}

Command is cli.Cli
Sample is cli.Cli { out as "-o --out RESULTS" }

PeakOptions is cli.Cli {
  measure as "--by MEASURE"
  drop as "--drop PERCENT"
  limits as "--allow MATERIAL=STRESS"
}

Extract is cli.Cli {
  out as "-o --out MODEL"
  cases as "--case CASE=FACTOR"
  parts as "--part"
  materials as "--material"
  x as "--x LOW:HIGH"
  y as "--y LOW:HIGH"
  z as "--z LOW:HIGH"
  radius as "--radius LOW:HIGH"
  angle as "--angle FROM:TO"
  axis as "--axis X,Y"
}

// Only these two commands write a file, and each has its own claims about that.
claim never uses files except [files.read, extract, saving.save_sample]

const exit_failed = 1
const exit_incomplete = 3
const exit_overstressed = 4

fn Extract.region(self) -> Region {
  Region {
    parts: @parts,
    materials: @materials,
    x: @x,
    y: @y,
    z: @z,
    radius: @radius,
    angle: @angle,
    axis: @axis,
  }
}

fn extract(input: Path, out: Path, options: Extract) -> u8 {
  // Nothing is saved until, with the reading done, the output is known not to be this result file
  // or any other.
  claim before saving.save_model(saved, _) {
    after read_region(_, _) returned _ {
      last io.is_same_file(input, saved) returned false
        and last saving.is_result_file(saved) returned false
    }
  }

  claim never uses files except [files.read, saving.save_model]

  // The model is only saved whole, and once the result file has been read without a failure.
  claim before saving.save_model(_, contents) {
    any read_region(path, _) returned extracted {
      path == input and model_file.is_saved_as(extracted.model, contents)
    }
  }

  // The exit code is 0 only if the model was saved, and every one of its points has a value.
  claim if succeeds {
    saving.save_model(out, _) returned _ and any read_region(_, _) returned extracted {
      result == if extracted.model.points.any(point => point.stress is none) { 3 } else { 0 }
    }
  }

  // The ranking is given all of that model's points.
  claim before ranking.hot_spots(points, count) {
    count == options.top
      and any read_region(_, _) returned extracted { identical(points, extracted.model.points[..]) }
  }

  saving.check_output(input, out)
  Extraction { model, gaps } = read_region(input, options)
  spots = ranking.hot_spots(model.points, options.top)
  contents = model_file.encode(model)
  saving.check_output(input, out)  // The work above can take minutes.
  saving.save_model(out, contents)
  io.write_stdout(report.describe(model, spots, gaps))
  if model.unknown_count() > 0 {
    return io.report(exit_incomplete, "gearcut: the model was saved, but some results are missing")
  }

  0
}

fn read_region(input: Path, options: Extract) -> Extraction {
  claim if succeeds {
    any extraction.extract(_, _, _) returned extracted { identical(result, extracted) }
  }

  result_file.with_open(input, results => {
    extraction.extract(results, options.region(), options.cases)
  })
}

fn show(path: Path, wanted: Table) {
  model = model_file.read(path)
  io.with_stdout(add => tables.print(model, wanted, add))
}

fn list_peaks(path: Path, options: PeakOptions) -> u8 {
  // A point above its material's allowed stress always gives 4, whatever else the options say.
  // Otherwise the exit code is 0 only if every point of the model has a value.
  claim if succeeds {
    any model_file.read(_) returned model {
      result
        == if model.points.any(point => is_overstressed(point, options)) {
          4
        } else if model.points.any(point => point.stress is none) {
          3
        } else {
          0
        }
    }
  }

  // Every point of that model is judged, by the measure and the limits that the options give.
  claim before allowables.judge(given, severities, limits) {
    identical(limits, options.limits[..])
      and peaks.are_severities_of(severities, given.points, options.measure)
      and any model_file.read(_) returned model { identical(given, model) }
  }

  // Nothing is printed unless the model has every material, and the report gets those judgments.
  claim before io.write_stdout(_) { allowables.judge returned _ }
  claim before report.describe_peaks(_, _, _, shown) {
    any allowables.judge(_, _, _) returned judged { identical(shown, judged[..]) }
  }

  // The search is given that model, measured as the options ask.
  claim before peaks.find(terrain, top) {
    top == options.top
      and identical(terrain.drop, Drop(options.drop))
      and any model_file.read(_) returned model {
        identical(terrain.neighbors.model, model)
          and peaks.are_severities_of(terrain.severities, model.points, options.measure)
      }
  }

  model = model_file.read(path)
  terrain = peaks.terrain_of(model, options.measure, Drop(options.drop)) else fail NotAModel {}
  judged = allowables.judge(model, terrain.severities, options.limits)
  found = peaks.find(terrain, options.top)
  io.write_stdout(report.describe_peaks(model, options.measure, found, judged))

  // If both happen, both are told, and the failure sets the exit code.
  var code: u8 = 0
  if model.unknown_count() > 0 {
    code = io.report(exit_incomplete, "gearcut: some results are missing")
  }

  if judged.any(judgment => judgment.verdict == :failed) {
    code = io.report(exit_overstressed, "gearcut: a stress is above what's allowed")
  }

  code
}

spec fn is_overstressed(point: Point, options: PeakOptions) -> Bool {
  point.stress is some(known)
    and options.measure.severity(known) is some(severity)
    and options.limits.any(
      limit => limit.material == point.group.material and severity > limit.stress
    )
}

fn run(command: Command) -> u8 {
  match command {
    :info(results) => io.write_stdout(result_file.with_open(results.path(), info.describe))
    :extract(results, options) => return extract(results.path(), options.out.path(), options)
    :show(model, wanted) => show(model.path(), wanted)
    :peaks(model, options) => return list_peaks(model.path(), options)
    :sample(options) => saving.save_sample(options.out.path(), options.detail)
  }

  0
}

fn main() -> u8 {
  command = cli.read<Command>("gearcut", reject_repeats: true) catch e { return cli.report(e) }
  run(command) catch e {
    message = match e {
      Damage(damage) => "can't use the result file: {damage.message()}"
      Mismatch(mismatch) => mismatch.message()
      Overflow(overflow) => "the factors make the stress at node {u32(overflow.node)} too large"
      UnknownMaterial(unknown) => "the model has no material {unknown.material}"
      NotAModel(_) => "that file isn't a model that extract saved, or it's damaged"
      Refusal(refusal) => refusal.message
      io.Error(error) => "{error}"
    }

    io.report(exit_failed, "gearcut: {system.unquoted_line(message)}")
  }
}
