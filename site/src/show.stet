// The page's one world, and the changes that can be made to it.
import ./figures { Figure }
import ./pattern { Hand }
import ./world { World }

pub var world = World.new(:pavilions)

pub fn step(seconds: F64) { @world.step(seconds) }

pub fn learn(figure: Figure) { @world.learn(figure) }

pub fn follow(thrower: Hand?) { @world.follow(thrower) }
