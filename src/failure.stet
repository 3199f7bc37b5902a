// The ways that a run can fail, each with its message. main gives each its exit code.

pub type Failure = bad_data(Text) | bad_usage(Text) | read_failed(Text) | write_failed(Text)

pub fn wrong_option(option: Str, value: Str, reason: Str) -> Failure {
  :bad_usage("{option} \"{value}\": {reason}")
}
