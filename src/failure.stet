// Why a run is refused. Each kind has its own exit code.

pub type Failure = bad_input(Text) | bad_option(Text)
