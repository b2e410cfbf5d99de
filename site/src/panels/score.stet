// The table that ends a test.
import fields
import extra/data_table { column }
import ../rules/quiz { Quiz, most_tries }
import ../wording

pub data Entry { name: Text, wind: Text, speed: Text?, tries: Int, points: Int }

pub Entry is fields.Fields

fn entries(quiz: Quiz) -> List<Entry> {
  List.filled_by(quiz.questions.size, index => {
    question = quiz.questions[index]
    Entry {
      name: "Question {index + 1}",
      wind: wording.wind_name(question.tailwind),
      speed: wording.wind_speed(question.tailwind),
      tries: question.tries.size,
      points: question.points(),
    }
  })
}

pub view Score(quiz: Quiz) {
  live columns = [
    column("name", "Question", sortable: false, width: 120),
    column("wind", "Wind", sortable: false, width: 260),
    column("tries", "Tries", sortable: false, width: 80),
    column("points", "Points", sortable: false, width: 80),
  ]
  live table = data_table.table(entries(quiz), it => it.name, @columns, is_paged: false)

  <div id="score" class="stack">
    <hgroup>
      <h2 tabindex="-1" autofocus>"{quiz.total()} out of {quiz.questions.size * most_tries}"</h2>
      <p>"{quiz.seconds_left} s of water left"</p>
    </hgroup>
    <data_table.Table table={@table} label="Points for each question">
      view cell(entry, field) {
        if field == "wind" {
          <WindCell entry={entry}/>
        } else {
          {@table.cell_text(entry, field)}
        }
      }
    </data_table.Table>
  </div>
}

// On a phone this may wrap before the speed in brackets, but not within it.
view WindCell(entry: Entry) {
  <span>
    {entry.wind}
    if entry.speed is some(speed) { " " <span class="speed">{speed}</span> }
  </span>
}
