# New Words in Every Form

An HTTP service that publishes an Icelandic committee's new words with full inflection tables.
