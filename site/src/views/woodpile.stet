// A table of the logs that have been split, any of which can be looked into again.
import fields
import extra/data_table
import ../rules/bed_log { BedLog }
import ../rules/calendar { Month }
import ../rules/survey { percent_held }
import ../state/bench
import ../state/game
import ../words

data Entry { index: Int, name: Text, drilled: Int, shiitake: Int, flushes: Int, harvest: Int }

Entry is fields.Fields

fn entry_for(index: Int, log: BedLog) -> Entry {
  Entry {
    index,
    name: words.log_name(log),
    drilled: log.drilled_in,
    shiitake: percent_held(log.wood, :shiitake),
    flushes: log.flush_count(),
    harvest: log.grams_picked,
  }
}

pub view Woodpile() {
  live logs = game.current.split_logs
  live entries = List.filled_by(@logs.size, index => entry_for(index, @logs[index]))
  live columns = [
    data_table.column("name", "Log"),
    data_table.column("drilled", "Drilled", width: 220),
    data_table.column("shiitake", "Shiitake", numeric: true),
    data_table.column("flushes", "Flushes", numeric: true),
    data_table.column("harvest", "Harvest", numeric: true),
    data_table.actions_column("Inside", width: 120),
  ]
  live table = data_table.table(@entries, entry => "{entry.index}", @columns, is_paged: false)

  <section class="panel woodpile">
    <h3>"The woodpile"</h3>
    <data_table.Table table={@table} label="Split logs">
      view cell(entry, field) {
        match field {
          "drilled" => "{words.date(Month(entry.drilled))}"
          "shiitake" => "{entry.shiitake}%"
          "harvest" => "{words.weight(entry.harvest)}"
          "actions" => <button class="small" on.click={bench.look_inside(entry.index)}>
            "Look inside"
          </button>
          else => "{@table.cell_text(entry, field)}"
        }
      }
    </data_table.Table>
  </section>
}
