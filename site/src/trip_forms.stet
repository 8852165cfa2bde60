// The forms that start a trip and edit one.
import editing { Draft }
import router
import ../../src/board { Board }
import ../../src/trips { TripDetails }
import ./layout { Field, FormButtons, FormDialog, LongField }

pub view NewTripDialog(on.close) {
  var draft = Draft<TripDetails>.blank()

  <FormDialog title="A new trip" on.close={on.close()}>
    <form
      edits={edit @draft}
      key="new trip"
      on.submit={
        id = await Server.trips.start(form)
        router.push("/trips/{id}")
      }
    >
      <TripFields trip={edit @draft}/>
      <FormButtons submit="Create trip" on.cancel={on.close()}/>
    </form>
  </FormDialog>
}

pub view EditTripDialog(trip: Board, on.close) {
  var draft = Draft.of(trip.details)

  <FormDialog title="Your trip" on.close={on.close()}>
    <form
      edits={edit @draft}
      key={trip.trip_id}
      on.submit={
        await Server.trips.update(trip.trip_id, form)
        on.close()
      }
    >
      <TripFields trip={edit @draft}/>
      <FormButtons submit="Save" on.cancel={on.close()}/>
    </form>
  </FormDialog>
}

view TripFields(edit trip: Draft<TripDetails>) {
  <Field
    label="Where are you going?"
    value={edit @trip.title}
    placeholder="Peru and Bolivia by bus"
    required
    autofocus
  />
  <LongField
    label="What should friends do if you miss a check-in?"
    value={edit @trip.if_missed}
    placeholder="Message me first. After an hour, call the hostel. After three, call my sister."
  />
}
