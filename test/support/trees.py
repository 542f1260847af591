"""Trees of the largest size that several scripts use."""

from .server import seed


def seed_longest_records(calls_by_first=None):
    """Every field is as long as it may be. Everyone can make three calls, and has none yet. With `calls_by_first`,
    contact 1 has that limit instead, and already makes that many."""

    def contact(id):  # Only the last language is common to all.
        languages = [f"{id % 97}-{n}".rjust(35, "x") for n in range(29)] + ["en"]
        if calls_by_first is None or id > 1 + calls_by_first:
            return languages, 3, None
        return (languages, calls_by_first, None) if id == 1 else (languages, 3, 1)

    phones = "{" + ",".join(f"+{n:020}" for n in range(10)) + "}"
    seed("The longest records", contact, lambda id: "🌊" * 100, phones)


def seed_short_of_calls(rng, language_count=200, most_spoken=5, limits=(0, 0, 0, 0, 1, 3)):
    """A few contacts share each rare language, and most can make no calls. The first can make 1,000."""
    tags = [f"l{n}" for n in range(language_count)]
    weights = [1 / (n + 1) for n in range(language_count)]

    def contact(id):
        if id == 1:
            return tags[:30], 1000, None
        return sorted(set(rng.choices(tags, weights, k=rng.randint(1, most_spoken)))), rng.choice(limits), None

    seed(f"Short of calls, with {language_count} languages and limits from {limits}", contact)
