"""Draws searches that are small enough for brute force."""

LIMITS = {2: 300, 3: 60, 4: 26, 5: 16, 6: 12}  # by the number of terms on the longer side


def draw_terms(rng):
    """Returns the numbers of terms on the left and the right."""
    longer = rng.choice([2, 2, 3, 3, 3, 4, 5, 6])
    return rng.sample([longer, rng.choice([longer, rng.randint(1, longer)])], 2)


def draw_limit(rng, left_terms, right_terms):
    most = LIMITS[max(left_terms, right_terms)]
    return rng.randint(most // 3, most)


def draw_memory(rng):
    """The budget decides which tables there's room for."""
    return f"{rng.choice([7, 8, 12, 256])}M"
