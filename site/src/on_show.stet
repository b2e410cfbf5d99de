// The scene that the page shows. It's the drill's, or during a test it's the question's.
import ./activities
import ./drill
import ./examiner

pub live scene = examiner.current?.scene() else drill.current

// While a question is open, nothing that comes from answers.stet may be drawn.
pub live has_answers = not activities.is_testing or examiner.current?.phase == :finished
