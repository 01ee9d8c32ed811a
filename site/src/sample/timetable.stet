// A made-up timetable on real Helsinki stops. Every tram changes line after its midday break.
import ../rules/minutes { Minute }
import ../rules/runs { Call, Run }

const lines: List<(Text, Text)> = [
  ("4", "Munkkiniemi,Meilahti,Töölön tulli,Ooppera,Lasipalatsi,Senaatintori,Katajanokka"),
  ("10", "Pikku Huopalahti,Ruskeasuo,Töölön tulli,Ooppera,Lasipalatsi,Erottaja,Kirurgi"),
  ("6", "Arabia,Vallila,Sörnäinen,Hakaniemi,Rautatieasema,Bulevardi,Hietalahti"),
  ("8", "Arabia,Vallila,Sörnäinen,Linnanmäki,Ooppera,Ruoholahti,Jätkäsaari"),
  ("9", "Pasila,Kotkankatu,Kallio,Hakaniemi,Rautatieasema,Kamppi,Länsiterminaali"),
]

pub const trams: List<Text> = ["401", "407", "412", "418", "423", "429", "434", "440", "446", "452"]

const runs_per_shift = 10
const between_stops = 6
const between_runs = 45
const midday_break = 40

// Returns the runs of one of `trams` on the day that begins at `midnight`.
pub fn day_of(tram: Size, midnight: Minute) -> List<Run> {
  List.filled_by(2 * runs_per_shift, number => {
    shift = number / runs_per_shift
    (line, route) = lines[(tram / 2 + shift) % lines.size]

    // Each line has two trams, which start from opposite ends.
    var stops = route.split(',').list()
    if (number + tram) % 2 == 1 { stops.reverse() }
    starts = midnight + 6 * minutes.hour + 3 * tram + number * between_runs + shift * midday_break
    calls = List.filled_by(stops.size, i => Call { stop: stops[i], at: starts + i * between_stops })
    Run { vehicle: trams[tram], line, calls }
  })
}
