// Combines the frames of everyone in a call into one picture.

pub module

import ./core/geometry
import ./core/picture

pub type Coordinate = geometry.Coordinate

pub type Side = geometry.Side
pub type EvenSide = geometry.EvenSide
pub type Rect = geometry.Rect
pub type Channel = picture.Channel
pub type Color = picture.Color
pub type Plane = picture.Plane
pub type Picture = picture.Picture
pub type BadPlane = picture.BadPlane
