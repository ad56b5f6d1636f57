// A short way to write a range, for the tests of relations and of networks.

import drift { Range }

pub fn range(earliest: Int, latest: Int) -> Range { Range { earliest, latest } }
