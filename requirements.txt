# textwrap comes with Python, so no packages are needed.
