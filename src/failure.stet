// Why a run is refused. Each kind has its own exit code.
import cli
import ./input { BadInput }

pub type Failure = bad_input(Text) | bad_option(Text)

pub fn in_file(file: cli.File, mistake: BadInput) -> Failure {
  :bad_input("{file.text()}: {mistake.message}")
}
