// A class's first screen.
import ../../src/classes
import ./class_header { ClassHeader }
import ./layout { Shell }

view ClassScreen(id: Text) at "/classes/{id}" in Shell {
  live class = await Server.classes.summary(id)

  <ClassHeader class={@class} section={:tastings}/>
}
