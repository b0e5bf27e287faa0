fn scales_text(range: Str) -> Text {
  scales = reported_scales(ScaleRange.read(range) else panic("it's a range"))
  scales.map(scale => axes.scale_text(scale)).join(" ")
}

test scales_text {
  "0.5..2"       => "0.5 1 2"
  "0.999..1.001" => "0.999 1 1.001"
  "1.5..2"       => "1.5 2"
  "0.25..0.5"    => "0.25 0.5"
  "1..2"         => "1 2"
  "0.5..1"       => "0.5 1"
  "1..1"         => "1"
  "3..3"         => "3"
}
