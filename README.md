# Shedding Whole Journeys

An overload test server that sheds calls by importance and user journey. See SPEC.md.
