// The words of the daily mail.
import time { Date }
import ./chemistry { Level }
import ./plants { Plant }
import ./samples { Sample }

// What a plant's chemists are told about one day. `total` also counts any that aren't listed.
pub data Digest { plant: Plant, date: Date, listed: List<Sample>, total: Int }

pub fn Digest.subject(self) -> Text {
  "{@plant.name}, {@date}: {@total.with_noun("sample", "samples")} out of band"
}

pub fn Digest.body(self) -> Text {
  var body = "These samples at {@plant.name} were out of band. Times are in {@plant.time_zone}.\n"
  body.add(@section("Taken on {@date}", @listed.filter(sample => sample.date == @date)))
  body.add(
    @section("Taken earlier, and not mailed before", @listed.filter(sample => sample.date != @date))
  )

  if @total > @listed.size {
    body.add("\nThis mail leaves out {@total - @listed.size} more. ")
    body.add("To see them, search for: out_of_band and date <= {@date}\n")
  }

  body
}

fn Digest.section(self, heading: Str, flagged: [Sample]) -> Text {
  if flagged.is_empty() { return "" }
  clocks = @plant.zone()
  var text = "\n{heading}:\n"
  for sample in flagged {
    taken_at = clocks.format("%F %H:%M", sample.taken_at)
    text.add("- Sample {sample.id}, boiler {sample.boiler}, {taken_at}, {findings(sample)}\n")
  }

  text
}

fn findings(sample: Sample) -> Text {
  (reading, verdict, band) = (sample.reading, sample.verdict, sample.verdict.band)
  ratio = if reading.shown_ratio() is some(shown) { "ratio {shown}" } else { "ratio" }
  "{reading.pressure_kpa} kPa: "
    + "{ratio} {describe(verdict.ratio_level)} ({band.ratio_min} to {band.ratio_max}), "
    + "pH {reading.ph} {describe(verdict.ph_level)} ({band.ph_min} to {band.ph_max})"
}

table describe(level: Level) -> Str {
  :low       => "is LOW"
  :within    => "is in band"
  :high      => "is HIGH"
  :undefined => "is UNDEFINED, with no phosphate"
}
