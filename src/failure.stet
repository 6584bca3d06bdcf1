// The ways that a run can fail. Each one holds the message for the user.
pub type Failure = withheld(Text) | no_forecast(Text) | bad_input(Text) | lost_output(Text)
