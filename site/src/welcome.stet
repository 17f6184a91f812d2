// What a visitor sees: the form for signing in, beside an example of what's inside.
import ../../share/coverage { Coverage }
import ../../share/marks
import ../../share/plan { Pipe }
import ../../share/run { Report }
import ./pipe_bar { Key }
import ./pipe_figure { PipeFigure }
import ./sign_in { SignInForm }

const example_pipe = Pipe { upper: "MH1", lower: "MH2", length: 48 }

const example_runs: List<Report> = [
  Report { from: "MH1", toward: "MH2", distance: 17.5, stop: :roots },
  Report { from: "MH2", toward: "MH1", distance: 19, stop: :roots },
]

pub view Welcome() {
  <main class="welcome">
    <div class="stack">
      <h1>"Did the two runs meet?"</h1>
      <p class="standfirst">
        "When roots stop the camera, try again from the other manhole. This log joins every crew's runs, and shows which stretches nobody has seen yet."
      </p>
      <PipeFigure
        covered={Coverage.of(example_pipe, example_runs)}
        marked={marks.of_pipe(example_pipe, example_runs)}
      />
      <Key/>
    </div>
    <SignInForm/>
  </main>
}
