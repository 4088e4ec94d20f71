// Divides a nested binary message into parts that fit a size limit, and joins them again.

pub module

import ./core/schema

pub type Type = schema.Type
pub type Field = schema.Field
pub type Schema = schema.Schema
pub type BadSchema = schema.BadSchema
