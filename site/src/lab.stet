// The list of experiments.
import ./experiments { Experiment, lesson }
import ./session

pub view Lab() {
  <div class="lab">
    for experiment in Experiment.all {
      <button
        class="small filled"
        aria-pressed={session.experiment == experiment}
        on.click={session.start(experiment)}
      >
        {experiment.title}
      </button>
    }
    <p id="lesson" aria-live="polite">
      if session.experiment is some(experiment) {
        {lesson(experiment)}
      } else {
        "Each of these starts a fresh cell and changes one thing. Guess what will happen first."
      }
    </p>
  </div>
}
