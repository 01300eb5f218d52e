// Words the results: CSV for the corrected points, and a sentence for whatever is left out.
// `warn` writes such a sentence to standard error.

import csv
import printf
import system
import ./bagley { Point }
import ./calibrations
import ./curves { Omission, Outlier, Reason }
import ./die_table { Die, Millimeters }
import ./rabinowitsch { Corrected }
import ./refusals { Refusal }
import ./runs
import ./tolerances { Tolerance }

table Column {
  melt
  bore_mm
  apparent_rate_per_s
  true_rate_per_s
  wall_stress_kpa
  viscosity_pa_s
  entrance_pressure_mpa
  power_law_slope
  dies
}

// With a tolerance, these follow the others.
table CertaintyColumn {
  readings
  worst_miss_pct
  wall_stress_margin_pct
  entrance_margin_mpa
}

fn number(value: F64) -> Text { printf.format_double(value, 'g', 6) }

fn millimeters(length: Millimeters) -> Text { length.text().without_trailing_zeros() }

// A serial has no spaces, since the die table is split at them.
fn serials(dies: [Die]) -> Text { dies.map(die => die.serial).join(" ") }

fn cell(corrected: Corrected, column: Column) -> Text {
  point = corrected.point
  match column {
    :melt => point.condition.melt
    :bore_mm => millimeters(point.condition.bore)
    :apparent_rate_per_s => number(point.apparent_rate)
    :true_rate_per_s => number(corrected.true_rate())
    :wall_stress_kpa => number(point.wall_stress / 1e3)
    :viscosity_pa_s => number(corrected.viscosity())
    :entrance_pressure_mpa => number(point.entrance_pressure / 1e6)
    :power_law_slope => number(corrected.slope)
    :dies => serials(point.dies)
  }
}

fn certainty_cells(point: Point, tolerance: Tolerance) -> List<Text> {
  spec sure = point.certainty(tolerance)
  claim result.size == 4 and result[0] == "{point.samples.size}"
  claim if sure.worst_miss is some(miss) { result[1] == number(miss) } else { result[1] == "" }
  claim result[2] == number(sure.wall_stress_margin)
  claim result[3] == number(sure.entrance_margin / 1e6)

  certainty = point.certainty(tolerance)
  CertaintyColumn.all.map(column => match column {
    :readings => "{point.samples.size}"
    :worst_miss_pct => if certainty.worst_miss is some(miss) { number(miss) } else { "" }
    :wall_stress_margin_pct => number(certainty.wall_stress_margin)
    :entrance_margin_mpa => number(certainty.entrance_margin / 1e6)
  })
}

spec fn shows(cells: [Text], column: Column, text: Text) -> Bool {
  cells.get(Int(column)) == printf.replace_control_chars(text)
}

fn row(corrected: Corrected, tolerance: Tolerance?) -> List<Text> {
  // What's proved of a point is what's under these titles, in their units.
  spec point = corrected.point
  claim shows(result, :entrance_pressure_mpa, number(point.entrance_pressure / 1e6))
  claim shows(result, :wall_stress_kpa, number(point.wall_stress / 1e3))
  claim shows(result, :power_law_slope, number(corrected.slope))
  claim shows(result, :dies, serials(point.dies))
  claim if tolerance is some(limit) {
    result.size == 13 and result[9..] == certainty_cells(point, limit)
  } else {
    result.size == 9
  }

  var cells = Column.all.map(column => printf.replace_control_chars(cell(corrected, column)))
  if tolerance is some(limit) { cells.append(certainty_cells(corrected.point, limit)) }
  cells
}

fn titles(tolerance: Tolerance?) -> List<Text> {
  var cells = Column.all.map(column => Text(column.name))
  if tolerance is not none {
    cells.append(CertaintyColumn.all.map(column => Text(column.name)))
  }

  cells
}

pub fn sheet(points: [Corrected], tolerance: Tolerance? = none) -> Text {
  // After the titles, there's a row for each point, in order.
  claim before csv.Writer.write_row(_, cells) {
    csv.Writer.write_row.calls.size == 0
      or (points.get(csv.Writer.write_row.calls.size - 1) is some(point)
        and cells == row(point, tolerance))
  }

  claim csv.Writer.write_row.calls.size == points.size + 1
  claim before csv.Writer.take_text(_) { csv.Writer.write_row.calls.size == points.size + 1 }
  claim csv.Writer.take_text.calls.size == 1
  claim any csv.Writer.take_text(_) returned text { text == result }

  var writer = csv.Writer.for_people(',', line_ending: :lf)
  writer.write_row(titles(tolerance))
  for point in points { writer.write_row(row(point, tolerance)) }
  writer.take_text()
}

pub fn warn(message: Str) {
  claim Log.line.calls.size == 1

  Log.line("capillary: {system.unquoted_line(message)}")
}

fn explain_mistake(mistake: runs.Mistake) -> Text {
  match mistake {
    :unknown_field(line) => "line {line}: a header has only melt, serial, bore_mm and barrel_mm"
    :repeated(line, field) => "line {line}: {field.name} is given twice"
    :late_field(line) => "line {line}: the header has to come before the readings"
    :bad_reading(line) => "line {line}: expected a speed and a pressure, both above zero"
    :missing(field) => "the header has no {field.name}"
    :not_a_diameter(field) => "{field.name} isn't a number above zero"
    :no_readings => "it has no readings"
  }
}

fn explain_lookup(problem: calibrations.Problem, serial: Str) -> Text {
  match problem {
    :not_listed => "die {serial} isn't in the die table"
    :listed_twice => "die {serial} is in the die table more than once"
    :impossible => "die {serial} is calibrated with a bore that isn't between zero and its length"
    :crashed => "the die-table library crashed on die {serial}, or couldn't reload after a crash"
  }
}

fn explain_refusal(refusal: Refusal) -> Text {
  match refusal {
    :unreadable(reason) => "{reason}"
    :malformed(mistake) => explain_mistake(mistake)
    :no_die(serial, problem) => explain_lookup(problem, serial)
    :wrong_serial(in_header, listed) =>
      "its header names die {in_header}, but the calibration is for {listed}"
    :wrong_bore(serial, in_header, listed) => {
      claimed = "its header gives die {serial} a bore of {millimeters(in_header)} mm"
      "{claimed}, but the calibration says {millimeters(listed)} mm"
    }
    :too_short(serial, length, bore) => {
      given = "die {serial} is given a length of {millimeters(length)} mm"
      "{given}, which isn't longer than its bore of {millimeters(bore)} mm"
    }
    :narrow_barrel(barrel, bore) =>
      "its barrel of {millimeters(barrel)} mm isn't wider than its bore of {millimeters(bore)} mm"
    :too_long(serial, length, listed) => {
      given = "die {serial} is given a length of {millimeters(length)} mm"
      "{given}, which is longer than the table's {millimeters(listed)} mm"
    }
    :copy_of(original) => "it has the same header and readings as {original}"
  }
}

pub fn refused_run(name: Str, refusal: Refusal) -> Text {
  claim result.starts_with("{name}: run left out: ") and result.ends_with(explain_refusal(refusal))

  "{name}: run left out: {explain_refusal(refusal)}"
}

fn explain_omission(reason: Reason) -> Text {
  match reason {
    :bagley(:one_length) => "it needs two dies of different lengths"
    :bagley(:close_lengths) => "its dies' lengths are too close"
    :bagley(:scattered(miss)) => "its readings don't lie on a line, worst miss {number(miss)}%"
    :bagley(:negative_entrance(pascals)) =>
      "negative entrance pressure, {number(pascals / 1e6)} MPa"
    :bagley(:no_wall_stress) => "pressure doesn't rise with the die's length"
    :rabinowitsch(:lone_point) => "there's no other usable rate to take a slope from"
    :rabinowitsch(:too_close) => "the nearest usable rate is too close to take a slope from"
    :rabinowitsch(:no_rise) => "wall stress doesn't rise with the shear rate"
    :rabinowitsch(:too_flat(slope)) => "the curve is too flat to correct, slope {number(slope)}"
  }
}

pub fn omission(omission: Omission) -> Text {
  claim if omission.reason is :bagley(:negative_entrance(pascals)) {
    result.ends_with("negative entrance pressure, {number(pascals / 1e6)} MPa")
  }

  claim if omission.reason is :bagley(:scattered(miss)) {
    result.ends_with("its readings don't lie on a line, worst miss {number(miss)}%")
  }

  claim if omission.reason is :rabinowitsch(:too_flat(slope)) {
    result.ends_with("the curve is too flat to correct, slope {number(slope)}")
  }

  condition = omission.condition
  rate = number(bagley.mean_rate(omission.samples))
  dies = serials(bagley.dies_of(omission.samples))
  place = "{condition.melt}, {millimeters(condition.bore)} mm bore, {rate}/s (dies: {dies})"
  "{place}: point left out: {explain_omission(omission.reason)}"
}

pub fn unused_length(serial: Str) -> Text { "the length given for {serial} wasn't used" }

pub fn outlier(outlier: Outlier) -> Text {
  claim result.starts_with("{outlier.sample.setup.name}: reading left out: ")
  claim result.ends_with("is {number(outlier.miss)}% off the line of the others")

  speed = number(F64(outlier.sample.reading.speed))
  pressure = number(F64(outlier.sample.reading.pressure) / 1e6)
  what = "{speed} mm/min, {pressure} MPa, is {number(outlier.miss)}% off the line of the others"
  "{outlier.sample.setup.name}: reading left out: {what}"
}
