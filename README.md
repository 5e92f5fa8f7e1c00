# Clinic Opening Hours Intake

An HTTP service that reads clinics' loosely written opening hours into calendars, and shows which
districts would lose coverage before a directory update is accepted.
