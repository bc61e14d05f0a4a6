import ./pose { Pose }
import ./puppet { Hand, Puppet }
import ./seat { Seat }
import ./theater { Theater }

view Page() {
  <main class="dark">
    <h1>"Three Hands, One Puppet"</h1>
    <Theater label="The puppet waits on its strings.">
      <Puppet pose={Pose {}}/>
      for seat in Seat.all {
        <Hand seat={seat} pose={Pose {}} tremble={0.0} is_moving={seat == :you}/>
      }
    </Theater>
  </main>
}
