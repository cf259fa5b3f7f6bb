// Where the referee signs a ruling. Each kind that has something to fill in has its own form.
import router
import widgets/dialog { AlertDialog }
import ../../share/pool { FinalSize, Spot }
import ../../src/rulings { Listed, Preview }
import ./layout { Field }
import ./listing_fields { ListingFields }
import ./ordering { Lots, Ordering }
import ./ruling_request { Request }
import ./signing_form { SigningForm }

// The layout draws this once, so it stays open even if someone else's change removes its button.
pub view RulingDialog() {
  // A request ends with its screen. The address changes first, and the old screen's buttons still
  // work until the next has loaded. A browser may also keep the whole page, to come Back to.
  task close_on_leaving {
    restart on router.url, router.shown_url()

    loop {
      ruling_request.close()
      await Window.wait_for(["pagehide"])
    }
  }

  if ruling_request.current is some(request) {
    <AlertDialog class="ruling" aria-label="Ruling" on.close={ruling_request.close()}>
      match request.ruling {
        :settle_swim_off(tied) => <SwimOffForm request={request} tied={tied}/>
        :declare(_) => <DeclarationForm request={request}/>
        :relist(spot, swimmer, club) => <RelistingForm
          request={request}
          spot={spot}
          listed={Listed { swimmer, club }}
        />
        :resize(size) => <ResizingForm request={request} size={size}/>
        else => <SigningForm request={request} ruling={request.ruling}/>
      }
    </AlertDialog>
  }
}

view SwimOffForm(request: Request, tied: List<Spot>) {
  var order = tied

  // Whoever is still tied keeps her turn, and a newcomer goes last.
  fn catch_up(now: Preview) {
    @order = now.contenders.map(it => it.spot).sorted_by(spot => @order.find(spot) else @order.size)
  }

  <SigningForm request={request} ruling={:settle_swim_off(@order)} on.catch_up={catch_up(value)}>
    view fields(preview) {
      shown = preview else return
      <p class="muted">"Drag them into the order that they finished in."</p>
      <Ordering
        label="Order of finish"
        order={@order}
        contenders={shown.contenders}
        on.change={@order = value}
      />
    }
  </SigningForm>
}

view DeclarationForm(request: Request) {
  var draw = List<Spot>()

  // Other finalists may be level now, and then the lots have to be entered again.
  fn catch_up(now: Preview) {
    if now.problem is not none { @draw = [] }
  }

  <SigningForm request={request} ruling={:declare(@draw)} on.catch_up={catch_up(value)}>
    view fields(preview) {
      shown = preview else return
      <Lots draw={@draw} level={shown.level} on.change={@draw = value}/>
    }
  </SigningForm>
}

view RelistingForm(request: Request, spot: Spot, listed: Listed) {
  var saved = listed
  var typed = listed

  // A field that the referee has left alone follows the other correction, so as not to undo it.
  fn catch_up(now: Preview) {
    latest = now.listed else return
    if @typed.swimmer == @saved.swimmer { @typed.swimmer = latest.swimmer }
    if @typed.club == @saved.club { @typed.club = latest.club }
    @saved = latest
  }

  <SigningForm
    request={request}
    ruling={:relist(spot, @typed.swimmer, @typed.club)}
    focuses_reason={false}
    on.catch_up={catch_up(value)}
  >
    view fields(_) {
      <ListingFields
        swimmer={@typed.swimmer}
        club={@typed.club}
        on.swimmer={@typed.swimmer = value}
        on.club={@typed.club = value}
      />
    }
  </SigningForm>
}

view ResizingForm(request: Request, size: FinalSize) {
  var places: FinalSize? = size

  <SigningForm
    request={request}
    ruling={:resize(@places else size)}
    mistake={if @places is none { "Enter a whole number from 1 to 10." } else { none }}
    focuses_reason={false}
  >
    view fields(_) {
      <Field label="Places in the final" type="number" value={edit @places} required autofocus/>
    }
  </SigningForm>
}
