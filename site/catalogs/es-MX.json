{
  "deps/extra/data_table/data_table.Say.table_search: Search": "Buscar",
  "deps/extra/data_table/data_table.Say.table_filter: Filter by {column}": "Filtrar por {column}",
  "deps/extra/data_table/data_table.Say.table_filter_in_use: Filter by {column} ({count, number})": "Filtrar por {column} ({count, number})",
  "deps/extra/data_table/data_table.Say.table_yes: Yes": "Sí",
  "deps/extra/data_table/data_table.Say.table_no: No": "No",
  "deps/extra/data_table/data_table.Say.table_number: {n, number}": "{n, number}",
  "deps/extra/data_table/data_table.Say.table_reset: Reset": "Restablecer",
  "deps/extra/data_table/data_table.Say.table_columns: Columns": "Columnas",
  "deps/extra/data_table/data_table.Say.table_resize: Resize {column}": "Cambiar el ancho de {column}",
  "deps/extra/data_table/data_table.Say.table_sort: Sort by": "Ordenar por",
  "deps/extra/data_table/data_table.Say.table_unsorted: Default order": "Orden original",
  "deps/extra/data_table/data_table.Say.table_ascending: {column}, ascending": "{column}, ascendente",
  "deps/extra/data_table/data_table.Say.table_descending: {column}, descending": "{column}, descendente",
  "deps/extra/data_table/data_table.Say.table_sort_rank: {column}, sort {rank, number}": "{column}, criterio {rank, number}",
  "deps/extra/data_table/data_table.Say.table_blank: (blank)": "(vacío)",
  "deps/extra/data_table/data_table.Say.table_loading: Loading…": "Cargando…",
  "deps/extra/data_table/data_table.Say.table_no_rows: Nothing here yet": "Aún no hay nada",
  "deps/extra/data_table/data_table.Say.table_no_matches: No results": "Sin resultados",
  "deps/extra/data_table/data_table.Say.table_no_matches_hint: Try other words, or fewer filters.": "Prueba con otras palabras o menos filtros.",
  "deps/extra/data_table/data_table.Say.table_clear_filters: Clear filters": "Quitar filtros",
  "deps/extra/data_table/data_table.Say.table_select_row: Select {row}": "Seleccionar {row}",
  "deps/extra/data_table/data_table.Say.table_select_page: Select all rows shown": "Seleccionar las filas visibles",
  "deps/extra/data_table/data_table.Say.table_select_all: Select all {total, number}": "Seleccionar las {total, number}",
  "deps/extra/data_table/data_table.Say.table_selected: {count, number} of {total, number} selected": "{count, number} de {total, number} seleccionadas",
  "deps/extra/data_table/data_table.Say.table_clear_selection: Clear selection": "Quitar la selección",
  "deps/extra/data_table/data_table.Say.table_showing: {first, number}–{last, number} of {total, number}": "{first, number}–{last, number} de {total, number}",
  "deps/extra/data_table/data_table.Say.table_page_size: Rows per page": "Filas por página",
  "deps/extra/zoomable/buttons.Say.zoom_in: Zoom in": "Acercar",
  "deps/extra/zoomable/buttons.Say.zoom_out: Zoom out": "Alejar",
  "deps/extra/zoomable/buttons.Say.zoom_fit: Show all": "Ver todo",
  "site/src/words.Say.title: How Thick Is the Bundle": "Qué tan grueso es el mazo",
  "site/src/words.Say.tagline: Pack a branch’s wires, then size its sleeve, grommet and tape.": "Acomoda los cables de un ramal y calcula su funda, pasamuros y cinta.",
  "site/src/words.Say.branches: Branches": "Ramales",
  "site/src/words.Say.branch_number: Branch {number}": "Ramal {number}",
  "site/src/words.Say.leaves_from: Leaves from": "Sale de",
  "site/src/words.Say.wire_count: Wires": "Cables",
  "site/src/words.Say.diameter: Diameter": "Diámetro",
  "site/src/words.Say.fill: Fill": "Llenado",
  "site/src/words.Say.too_many: Too many": "Demasiados",
  "site/src/words.Say.add_branch: Add a branch": "Agregar ramal",
  "site/src/words.Say.remove_branch: Remove this branch": "Quitar este ramal",
  "site/src/words.Say.kept_by_branch: {name} can’t be removed, because {other} leaves from it.": "No se puede quitar {name}, porque de ahí sale {other}.",
  "site/src/words.Say.kept_by_row: {name} can’t be removed, because a row in {other} goes to it.": "No se puede quitar {name}, porque ahí llega una fila de {other}.",
  "site/src/words.Say.cross_section: Cross-section": "Sección transversal",
  "site/src/words.Say.packed_bundle: Packed bundle": "Mazo acomodado",
  "site/src/words.Say.packed_detail: {wires, plural, one {# wire fills} other {# wires fill}} {density}% of the circle": "{wires, plural, one {# cable ocupa} other {# cables ocupan}} el {density}% del círculo",
  "site/src/words.Say.area_estimate: Estimate from area alone": "Estimado solo por área",
  "site/src/words.Say.estimate_over: {gap} mm more than the packing": "{gap} mm más que el acomodo",
  "site/src/words.Say.estimate_under: {gap} mm too small for this packing": "Le faltan {gap} mm para este acomodo",
  "site/src/words.Say.estimate_equal: The same as the packing": "Igual que el acomodo",
  "site/src/words.Say.wire_area: Wire area": "Área de los cables",
  "site/src/words.Say.packed_outline: Packed outline": "Contorno del mazo",
  "site/src/words.Say.sleeve: Sleeve": "Funda",
  "site/src/words.Say.tape: Tape": "Cinta",
  "site/src/words.Say.spares: Spare wires": "Cables de reserva",
  "site/src/words.Say.no_wires: Enter some wires, and their bundle is drawn here.": "Captura algunos cables y aquí se dibuja su mazo.",
  "site/src/words.Say.too_many_wires: That’s {wires, number} wires. This page packs up to {most, number} in one branch.": "Son {wires, number} cables. Esta página acomoda hasta {most, number} por ramal.",
  "site/src/words.Say.wires_in_branch: Wires in this branch": "Cables del ramal",
  "site/src/words.Say.outside_diameter: Outside Ø (mm)": "Ø exterior (mm)",
  "site/src/words.Say.short_diameter: Ø (mm)": "Ø (mm)",
  "site/src/words.Say.quantity: Quantity": "Cantidad",
  "site/src/words.Say.goes_to: Goes to": "Va a",
  "site/src/words.Say.entered_in: From": "Desde",
  "site/src/words.Say.passing_rows: Entered in other branches": "Capturados en otros ramales",
  "site/src/words.Say.actions: Actions": "Acciones",
  "site/src/words.Say.add_wire: Add a size": "Agregar medida",
  "site/src/words.Say.no_rows: Nothing is listed yet.": "La lista está vacía.",
  "site/src/words.Say.none_entered_here: None were entered here.": "Aquí no se capturó ninguno.",
  "site/src/words.Say.factor: Factor for the area estimate": "Factor del estimado por área",
  "site/src/words.Say.wire_size: wire size {number}": "medida de cable {number}",
  "site/src/words.Say.diameter_of: Diameter of {row}": "Diámetro de {row}",
  "site/src/words.Say.quantity_of: Quantity of {row}": "Cantidad de {row}",
  "site/src/words.Say.end_of: Branch that {row} goes to": "Ramal al que va {row}",
  "site/src/words.Say.remove: Remove {row}": "Quitar {row}",
  "site/src/words.Say.not_changed: That wasn’t changed. {hint}": "No se hizo el cambio. {hint}",
  "site/src/words.Say.decimal_from: Enter a number from {least} to {most}, with up to two decimals.": "Escribe un número de {least} a {most}, con hasta dos decimales.",
  "site/src/words.Say.whole_from: Enter a whole number from {least} to {most}.": "Escribe un número entero de {least} a {most}.",
  "site/src/words.Say.undo: Undo": "Deshacer",
  "site/src/words.Say.redo: Redo": "Rehacer",
  "site/src/words.Say.clear_wires: Clear wires": "Borrar cables",
  "site/src/words.Say.unreadable_save: What was saved in this browser couldn’t be read, so this is the example.": "No se pudo leer lo guardado en este navegador, así que este es el ejemplo.",
  "site/src/words.Say.grommet: Grommet": "Pasamuros",
  "site/src/words.Say.none_fits: None fits": "Sin opción",
  "site/src/words.Say.fill_limit: Fill limit": "Límite de llenado",
  "site/src/words.Say.sleeve_detail: Its {bore} mm bore takes the {taped} mm taped bundle, and is {fill}% full.": "Su interior de {bore} mm admite el mazo encintado de {taped} mm y queda al {fill}%.",
  "site/src/words.Say.sleeve_needed: Add a sleeve with a bore of at least {bore} mm to your list.": "Agrega a tu lista una funda con un interior de al menos {bore} mm.",
  "site/src/words.Say.sleeve_choice: Sleeve choice": "Selección de funda",
  "site/src/words.Say.automatic: Automatic": "Automática",
  "site/src/words.Say.picked: Picked": "Manual",
  "site/src/words.Say.pick_unfit: You picked {name}, but this bundle needs a bore of at least {bore} mm.": "Elegiste {name}, pero este mazo necesita un interior de al menos {bore} mm.",
  "site/src/words.Say.picks_lost: {count, plural, one {This branch is back on “Automatic”, since no part number matches its pick} other {These branches are back on “Automatic”, since no part number matches their picks}}: {names}.": "{count, plural, one {Este ramal volvió a “Automática”, porque ningún número de parte coincide con su funda elegida} other {Estos ramales volvieron a “Automática”, porque ningún número de parte coincide con sus fundas elegidas}}: {names}.",
  "site/src/words.Say.seat: It sits on": "Va sobre",
  "site/src/words.Say.on_sleeve: The sleeve": "La funda",
  "site/src/words.Say.on_tape: The taped bundle": "El mazo encintado",
  "site/src/words.Say.grommet_detail: It seals on {from} to {to} mm, and sits on {seat} mm.": "Sella de {from} a {to} mm y va sobre {seat} mm.",
  "site/src/words.Say.grommet_needed: Add a grommet that seals on {seat} mm to your list.": "Agrega a tu lista un pasamuros que selle sobre {seat} mm.",
  "site/src/words.Say.grommet_waits: It sits on the sleeve, so that has to be found first.": "Va sobre la funda, así que primero hay que encontrarla.",
  "site/src/words.Say.in_use: In use": "Se usa",
  "site/src/words.Say.sleeve_in_use: Sleeve in use": "Se usa funda",
  "site/src/words.Say.grommet_in_use: Grommet in use": "Se usa pasamuros",
  "site/src/words.Say.switched_off: Not used": "No lleva",
  "site/src/words.Say.has_no_sleeve: This branch has no sleeve.": "Este ramal va sin funda.",
  "site/src/words.Say.has_no_grommet: This branch has no grommet.": "Este ramal va sin pasamuros.",
  "site/src/words.Say.show_spares: Draw them": "Dibujarlos",
  "site/src/words.Say.spare_diameter: Their outside Ø": "Su Ø exterior",
  "site/src/words.Say.spare_room: They may go": "Pueden ir",
  "site/src/words.Say.in_sleeve: Up to the sleeve": "Hasta la funda",
  "site/src/words.Say.in_gaps: In the gaps only": "Solo en los huecos",
  "site/src/words.Say.spare_count: {count, plural, =0 {No room} other {Room for #}}": "{count, plural, =0 {No hay lugar} one {Cabe #} other {Caben #}}",
  "site/src/words.Say.at_least: At least {count}": "Al menos {count}",
  "site/src/words.Say.no_gap_left: No gap is left for another.": "No queda hueco para otro.",
  "site/src/words.Say.grommet_is_full: The grommet has no room for another.": "En el pasamuros no cabe otro.",
  "site/src/words.Say.limit_reached: Another would reach the fill limit.": "Con otro se llegaría al límite de llenado.",
  "site/src/words.Say.stopped_counting: The count stops there.": "La cuenta se detiene ahí.",
  "site/src/words.Say.bundle_grows: With them the bundle is {diameter} mm, and takes more tape.": "Con ellos el mazo mide {diameter} mm y lleva más cinta.",
  "site/src/words.Say.more_may_fit: The wires stay as drawn. More may fit this sleeve if you enter them.": "Los cables se quedan como están dibujados. Si capturas más, puede que quepan en esta funda.",
  "site/src/words.Say.packed_again: Entering them would pack the bundle again.": "Si los capturas, el mazo se acomoda de nuevo.",
  "site/src/words.Say.would_not_fit: Then {name} wouldn’t fit.": "Entonces {name} ya no serviría.",
  "site/src/words.Say.would_not_seal: Then {name} wouldn’t seal.": "Entonces {name} ya no sellaría.",
  "site/src/words.Say.branch_length: Branch length": "Largo del ramal",
  "site/src/words.Say.tape_width: Tape width": "Ancho de la cinta",
  "site/src/words.Say.overlap: Overlap": "Traslape",
  "site/src/words.Say.tape_thickness: Tape thickness": "Espesor de la cinta",
  "site/src/words.Say.tape_measured: Width and overlap are measured along the branch.": "El ancho y el traslape se miden a lo largo del ramal.",
  "site/src/words.Say.overlap_hint: An overlap below zero makes an open spiral. Extra turns at the ends aren’t included.": "Un traslape negativo da una espiral abierta. No incluye vueltas de remate.",
  "site/src/words.Say.tape_detail: It takes {turns, plural, one {# turn} other {# turns}}, and its {layers, plural, one {one layer adds} other {# layers add}} {added} mm to the diameter.": "Lleva {turns, plural, one {# vuelta} other {# vueltas}}, y {layers, plural, one {su única capa suma} other {sus # capas suman}} {added} mm al diámetro.",
  "site/src/words.Say.nothing_to_tape: There’s no bundle to tape yet.": "Aún no hay mazo que encintar.",
  "site/src/words.Say.side_view: The first turns of tape, seen from the side": "Las primeras vueltas de cinta, vistas de lado",
  "site/src/words.Say.pitch: Pitch {size} mm": "Paso {size} mm",
  "site/src/words.Say.width: Width {size} mm": "Ancho {size} mm",
  "site/src/words.Say.parts_to_order: Parts to order": "Partes por pedir",
  "site/src/words.Say.part: Part": "Parte",
  "site/src/words.Say.size: Size": "Medida",
  "site/src/words.Say.incomplete: This list is incomplete. {count, plural, one {This branch has too many wires, or lacks} other {These branches have too many wires, or lack}} a part that fits: {names}.": "Esta lista está incompleta. {count, plural, one {Este ramal tiene demasiados cables o le falta una parte que le sirva} other {Estos ramales tienen demasiados cables o les falta una parte que les sirva}}: {names}.",
  "site/src/words.Say.sleeve_list: Your sleeves": "Tus fundas",
  "site/src/words.Say.grommet_list: Your grommets": "Tus pasamuros",
  "site/src/words.Say.add_sleeve: Add a sleeve": "Agregar funda",
  "site/src/words.Say.add_grommet: Add a grommet": "Agregar pasamuros",
  "site/src/words.Say.part_number: Part number": "No. de parte",
  "site/src/words.Say.bore: Bore (mm)": "Interior (mm)",
  "site/src/words.Say.wall: Wall (mm)": "Pared (mm)",
  "site/src/words.Say.seals_from: From (mm)": "Desde (mm)",
  "site/src/words.Say.seals_to: To (mm)": "Hasta (mm)",
  "site/src/words.Say.sleeve_row: sleeve {number}": "funda {number}",
  "site/src/words.Say.grommet_row: grommet {number}": "pasamuros {number}",
  "site/src/words.Say.name_of: Part number of {row}": "Número de parte de {row}",
  "site/src/words.Say.bore_of: Bore of {row}": "Interior de {row}",
  "site/src/words.Say.wall_of: Wall of {row}": "Pared de {row}",
  "site/src/words.Say.smallest_of: Smallest diameter for {row}": "Diámetro mínimo para {row}",
  "site/src/words.Say.largest_of: Largest diameter for {row}": "Diámetro máximo para {row}",
  "site/src/words.Say.verdict: For this branch": "Para este ramal",
  "site/src/words.Say.chosen: Chosen": "Se elige",
  "site/src/words.Say.fits: Fits": "Sirve",
  "site/src/words.Say.too_narrow: Too narrow": "Muy angosta",
  "site/src/words.Say.too_full: Too full": "Muy llena",
  "site/src/words.Say.too_tight: Too tight": "Muy apretado",
  "site/src/words.Say.too_loose: Too loose": "Muy holgado",
  "site/src/words.Say.backward: Range is backward": "Rango invertido",
  "site/src/words.Say.paste_sleeves: Paste sleeves": "Pegar fundas",
  "site/src/words.Say.paste_grommets: Paste grommets": "Pegar pasamuros",
  "site/src/words.Say.sleeve_columns: Copy three columns from a spreadsheet: part number, bore and wall, in mm.": "Copia tres columnas de una hoja de cálculo: número de parte, diámetro interior y pared, en mm.",
  "site/src/words.Say.grommet_columns: Copy three columns from a spreadsheet: part number, smallest and largest diameter, in mm.": "Copia tres columnas de una hoja de cálculo: número de parte, diámetro mínimo y máximo, en mm.",
  "site/src/words.Say.pasted_rows: Rows from a spreadsheet": "Filas de una hoja de cálculo",
  "site/src/words.Say.nothing_pasted: Paste at least one row.": "Pega al menos una fila.",
  "site/src/words.Say.bad_line: Line {line} needs a part number and two sizes in mm, with up to two decimals.": "La línea {line} necesita un número de parte y dos medidas en mm, con hasta dos decimales.",
  "site/src/words.Say.cancel: Cancel": "Cancelar",
  "site/src/words.Say.replace_list: Replace the list": "Reemplazar la lista",
  "site/src/words.Say.branch: Branch": "Ramal",
  "site/src/words.Say.harness: Harness": "Arnés",
  "site/src/words.Say.branch_example: Name it, such as Left door": "Ponle nombre, como Puerta izquierda",
  "site/src/words.Say.open_file: Open file": "Abrir",
  "site/src/words.Say.save_file: Save file": "Guardar",
  "site/src/words.Say.print: Print": "Imprimir",
  "site/src/words.Say.file_opened: The file’s harness and size lists are open. Undo brings yours back.": "Se abrieron el arnés y las listas del archivo. Con Deshacer recuperas los tuyos.",
  "site/src/words.Say.lists_kept: The file’s harness is open, and your size lists are still in use. Undo brings your harness back.": "Se abrió el arnés del archivo y sigues usando tus listas. Con Deshacer recuperas tu arnés.",
  "site/src/words.Say.whose_lists: Whose size lists do you want?": "¿Qué listas de medidas quieres usar?",
  "site/src/words.Say.lists_differ: This file’s sleeves or grommets differ from yours. Your choice covers both lists, and the wires and settings come from the file either way.": "Las fundas o los pasamuros de este archivo son distintos de los tuyos. Lo que elijas vale para las dos listas; los cables y los ajustes se toman del archivo en ambos casos.",
  "site/src/words.Say.keep_my_lists: Keep my lists": "Conservar mis listas",
  "site/src/words.Say.use_files_lists: Use the file’s lists": "Usar las listas del archivo",
  "site/src/words.Say.whether_to_replace: Replace your harness?": "¿Quieres reemplazar tu arnés?",
  "site/src/words.Say.not_in_a_file: Your harness isn’t in a file, and will be replaced in every tab. To keep it, cancel and choose “Save file”.": "Tu arnés no está en un archivo y se reemplazará en todas las pestañas. Para conservarlo, cancela y elige “Guardar”.",
  "site/src/words.Say.replace_harness: Replace my harness": "Reemplazar mi arnés",
  "site/src/words.Say.file_refused: That isn’t a harness that this page can read.": "Ese archivo no es un arnés que esta página pueda leer.",
  "site/src/words.Say.unknown_name: It has “{name}”, which “Save file” never writes there.": "Trae “{name}”, que “Guardar” nunca escribe ahí.",
  "site/src/words.Say.missing_name: It lacks “{name}”.": "Le falta “{name}”.",
  "site/src/words.Say.has_loop: Its branches leave from each other in a loop.": "Sus ramales salen unos de otros en círculo.",
  "site/src/words.Say.lacks_branch: It leads to a branch that it doesn’t have.": "Remite a un ramal que no trae.",
  "site/src/words.Say.lacks_sleeve: It picks a sleeve that isn’t in its own list.": "Elige una funda que no está en su propia lista.",
  "document: How Thick Is the Bundle": "Qué tan grueso es el mazo",
  "text: Your changes couldn't be saved on this device.": "No se pudieron guardar tus cambios en este equipo.",
  "text: A change wasn't kept, because its item has been closed, replaced or removed.": "No se guardó un cambio porque su elemento se cerró, se reemplazó o se quitó.",
  "text: That could be two numbers. Write {whole} or {decimal}.": "Eso podría ser dos números. Escribe {whole} o {decimal}.",
  "text: Dismiss": "Cerrar",
  "text: This isn't valid.": "Esto no es válido.",
  "text: This page has changed, and your text may not have been saved. You had typed: “{text}”": "La página cambió y puede que tu texto no se haya guardado. Habías escrito: “{text}”",
  "text: Something went wrong.": "Algo salió mal.",
  "text: Notifications": "Avisos",
  "text: This page did not load fully.": "La página no se cargó por completo.",
  "text: This browser is too old for this page, so parts of it may not work.": "Este navegador es muy antiguo para la página, y puede que algunas partes no funcionen.",
  "text: Reload": "Recargar",
  "text: (what you haven't saved will be lost)": "(se perderá lo que no hayas guardado)"
}
