// A script machine whose arrays change their storage to fit what they hold.

pub module
