// A caller's own claims may use these earlier names, so they stay. The package doesn't use them.

part of motifs

pub spec fn are_apart(a: Int, b: Int, window: Int) -> Bool { is_spaced_from(a, b, window) }

pub spec fn are_separate(a: Pair, b: Pair, window: Int) -> Bool { a.is_spaced_from(b, window) }
