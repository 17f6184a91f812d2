// What a visitor sees: the form for signing in, beside an example of what's inside.
import ../../share/course { Course, Span }
import ../../share/coverage { Coverage }
import ../../share/marks
import ../../share/plan { Pipe, Section }
import ./pipe_bar { Key }
import ./pipe_figure { PipeFigure }
import ./sign_in { SignInForm }

const example_pipe = Section { pipe: Pipe { upper: "MH1", lower: "MH2", length: 48 } }

const example_runs: List<Course> = [
  Course { span: Span { start: 0, goal: 48 }, distance: 17.5, stop: :roots },
  Course { span: Span { start: 48, goal: 0 }, distance: 19, stop: :roots },
]

pub view Welcome() {
  <main class="welcome">
    <div class="stack">
      <h1>"Did the two runs meet?"</h1>
      <p class="standfirst">
        "When roots stop the camera, try again from the other manhole. This log joins every crew's runs, and shows which stretches nobody has seen yet."
      </p>
      <PipeFigure
        covered={Coverage.of(example_pipe, example_runs)}
        marked={marks.of_pipe(example_pipe, example_runs)}
      />
      <Key/>
    </div>
    <SignInForm/>
  </main>
}
