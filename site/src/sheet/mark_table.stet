import fields
import extra/data_table
import ../job
import ../rules/marks { Mark, Place, tape_marks }
import ../rules/setup { Pose }
import ../rules/units { Units }

data Line { mark: Text, from_wall: Text, from_previous: Text, instruction: Text }
Line is fields.Fields

table instruction(place: Place, pose: Pose) -> Str {
  :backdrop       | _         => "Hang the paper above this line."
  :paper_edge     | _         => "The floor shows. Pull the paper out to here."
  :sitter         | :seated   => "Centre the stool on the mark."
  :sitter         | :standing => "The sitter stands on the mark."
  :sitter         | :group    => "All three stand along this line."
  :camera         | _         => "Hold the middle of the lens above the mark."
  :standing_limit | _         => "Clear the furniture as far as here."
}

fn line_for(mark: Mark, pose: Pose, units: Units) -> Line {
  Line {
    mark: "{mark.letter} · {mark.place.label}",
    from_wall: units.length(mark.at),
    from_previous: units.between(mark.previous, mark.at),
    instruction: instruction(mark.place, pose),
  }
}

pub view MarkTable() {
  live marks = tape_marks(job.layout)
  live lines = @marks.map(mark => line_for(mark, job.setup.framing.pose, job.shown_in))

  // The marks stay in the order that they're taped, so no column can be sorted.
  live columns = [
    data_table.column("mark", "Mark", sortable: false, cell_class: "mark-name"),
    data_table.column(
      "from_wall",
      "From wall",
      sortable: false,
      numeric: true,
      cell_class: "from-wall",
    ),
    data_table.column(
      "from_previous",
      "From last",
      sortable: false,
      numeric: true,
      cell_class: "from-previous",
    ),
    data_table.column("instruction", "Instruction", sortable: false, cell_class: "instruction"),
  ]
  live table = data_table.table(@lines, line => line.mark, @columns)

  <data_table.Table table={@table} label="Tape marks" class="marks" cards={false}/>
}
