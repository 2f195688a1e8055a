// The report of each signal's yield, and of their total, by local period.
import ./archive { Archive }
import ./calendar { Calendar, Step }
import ./energy { Energy }
import ./ledger { Ledger }
import ./queries { energy_columns }
import ./selection { Selection }
import ./state { SignalId }
import ./units { Time, value_text }

const max_periods = 1_000_000

pub data Request { calendar: Calendar, step: Step, from: Time?, to: Time?, only_totals: Bool }

// Why a report can't be made as it was asked for.
pub type RequestError = no_match(prefix: Text) | too_many_periods

data Total { energy: Energy = Energy {}, is_final: Bool = true }

pub fn print_report(archive: Archive, names: [Text], request: Request) {
  selected = Selection.of(archive, names, name => matching(archive, name))
  whole = archive.state.period_between(request.from, request.to)
  calendar = request.calendar
  periods = calendar.split(whole, request.step, max_periods) else fail RequestError.too_many_periods
  times = periods.map(period => "{calendar.time_text(period.from)},{calendar.time_text(period.to)}")

  Console.print("signal,from,to,energy,error_bound,covered_seconds,missing_seconds,peak,final")
  var totals = List.filled(periods.size, Total {})
  for id in selected.ids {
    signal = archive.state.signals[id]
    var ledger = Ledger.new(periods, signal.track.settings.tolerance)
    archive.each_line(id, whole, line => ledger.add(line))
    for at, row in ledger.rows {
      (energy, is_final) = (ledger.energy(at), signal.track.is_final_at(periods[at].to))
      if not request.only_totals {
        print_row(signal.name, times[at], energy, row.peak, is_final)
      }

      edit total = totals[at]
      total = Total { energy: total.energy.plus(energy), is_final: total.is_final and is_final }
    }
  }

  if request.only_totals or selected.has_total {
    for at, total in totals {
      print_row("(total)", times[at], total.energy, none, total.is_final)
    }
  }
}

// A name that ends in * stands for every signal that begins with the rest.
fn matching(archive: Archive, name: Str) -> List<SignalId> {
  prefix = name.strip_suffix("*") else return [archive.id_of(name)]
  found = archive.all_ids().filter(id => archive.state.signals[id].name.starts_with(prefix))
  if found.is_empty() { fail RequestError.no_match(prefix) }
  found
}

fn print_row(name: Str, times: Str, energy: Energy, peak: Int?, is_final: Bool) {
  peak_text = peak.map(value => value_text(value)) else ""
  Console.print(
    "{name},{times},{energy_columns(energy)},{peak_text},{if is_final { "yes" } else { "no" }}"
  )
}
