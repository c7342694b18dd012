// Writes dates and date ranges from a locale's patterns.

pub module

import ./src/fields

pub type HourCycle = fields.HourCycle

pub type NameWidth = fields.NameWidth

pub type Width = fields.Width

pub type NumberWidth = fields.NumberWidth

pub type Fields = fields.Fields
