"""The Python side of proposer.stet."""
import functools
import textwrap


# Most paragraphs are the same in every pass.
@functools.cache
def propose(text: str, width: int, first_indent: int, runover_indent: int) -> list[str]:
    return textwrap.wrap(
        text,
        width,
        initial_indent=" " * first_indent,
        subsequent_indent=" " * runover_indent,
        # textwrap could cut a page number in two, so the caller divides long words.
        break_long_words=False,
        # To textwrap, many braille cells look like print letters and punctuation.
        break_on_hyphens=False,
    )
