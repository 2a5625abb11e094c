// Reads the files that tests write out by hand.
import ./chart_file { OldChart }
import ./wedding { Wedding }
import ./wedding_file

pub fn read_chart(text: Str, wedding: Wedding) -> OldChart {
  chart_file.parse(text, wedding) else panic("the chart has no tables")
}

// Reads a wedding file and then any old chart, and returns each mistake as "LINE: MESSAGE".
pub fn mistakes_in(wedding_text: Str, chart: Str? = none) -> List<Text> {
  {
    wedding = wedding_file.parse(wedding_text).wedding
    if chart is some(text) { _ = chart_file.parse(text, wedding) }
  } catch mistakes {
    return mistakes.all.map(mistake => "{mistake.line}: {mistake.message}")
  }

  []
}
