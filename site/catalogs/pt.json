{
  "deps/extra/data_table/data_table.Say.table_ascending: {column}, ascending": "{column}, ascendente",
  "deps/extra/data_table/data_table.Say.table_blank: (blank)": "(em branco)",
  "deps/extra/data_table/data_table.Say.table_clear_filters: Clear filters": "Limpar filtros",
  "deps/extra/data_table/data_table.Say.table_clear_selection: Clear selection": "Limpar seleção",
  "deps/extra/data_table/data_table.Say.table_columns: Columns": "Colunas",
  "deps/extra/data_table/data_table.Say.table_descending: {column}, descending": "{column}, descendente",
  "deps/extra/data_table/data_table.Say.table_filter: Filter by {column}": "Filtrar por {column}",
  "deps/extra/data_table/data_table.Say.table_filter_in_use: Filter by {column} ({count, number})": "Filtrar por {column} ({count, number})",
  "deps/extra/data_table/data_table.Say.table_loading: Loading…": "A carregar…",
  "deps/extra/data_table/data_table.Say.table_no: No": "Não",
  "deps/extra/data_table/data_table.Say.table_no_matches: No results": "Sem resultados",
  "deps/extra/data_table/data_table.Say.table_no_matches_hint: Try other words, or fewer filters.": "Experimente outras palavras, ou menos filtros.",
  "deps/extra/data_table/data_table.Say.table_no_rows: Nothing here yet": "Ainda não há nada",
  "deps/extra/data_table/data_table.Say.table_number: {n, number}": "{n, number}",
  "deps/extra/data_table/data_table.Say.table_page_size: Rows per page": "Linhas por página",
  "deps/extra/data_table/data_table.Say.table_reset: Reset": "Repor",
  "deps/extra/data_table/data_table.Say.table_resize: Resize {column}": "Redimensionar {column}",
  "deps/extra/data_table/data_table.Say.table_search: Search": "Pesquisar",
  "deps/extra/data_table/data_table.Say.table_select_all: Select all {total, number}": "Selecionar todas ({total, number})",
  "deps/extra/data_table/data_table.Say.table_select_page: Select all rows shown": "Selecionar as linhas visíveis",
  "deps/extra/data_table/data_table.Say.table_select_row: Select {row}": "Selecionar {row}",
  "deps/extra/data_table/data_table.Say.table_selected: {count, number} of {total, number} selected": "{count, number} de {total, number} selecionadas",
  "deps/extra/data_table/data_table.Say.table_showing: {first, number}–{last, number} of {total, number}": "{first, number}–{last, number} de {total, number}",
  "deps/extra/data_table/data_table.Say.table_sort: Sort by": "Ordenar por",
  "deps/extra/data_table/data_table.Say.table_sort_rank: {column}, sort {rank, number}": "{column}, critério {rank, number}",
  "deps/extra/data_table/data_table.Say.table_unsorted: Default order": "Ordem habitual",
  "deps/extra/data_table/data_table.Say.table_yes: Yes": "Sim",
  "deps/extra/data_table/pagination.Say.pagination_next: Next page": "Página seguinte",
  "deps/extra/data_table/pagination.Say.pagination_number: {page, number}": "{page, number}",
  "deps/extra/data_table/pagination.Say.pagination_page: Page {page, number}": "Página {page, number}",
  "deps/extra/data_table/pagination.Say.pagination_pages: Pages": "Páginas",
  "deps/extra/data_table/pagination.Say.pagination_previous: Previous page": "Página anterior",
  "document: A Season to Save Seed": "Tempo de Guardar Semente",
  "site/src/account_screen.Say.change_name: Change name": "Mudar o nome",
  "site/src/account_screen.Say.change_password: Change password": "Mudar a palavra-passe",
  "site/src/account_screen.Say.name: Name": "Nome",
  "site/src/account_screen.Say.name_changed: Your name has been changed.": "O seu nome foi alterado.",
  "site/src/account_screen.Say.name_hint: The rest of the circle sees this. Only stewards see your email address.": "O resto do círculo vê este nome. Só a coordenação vê o seu email.",
  "site/src/account_screen.Say.new_password: New password": "Nova palavra-passe",
  "site/src/account_screen.Say.old_password: Current password": "Palavra-passe atual",
  "site/src/account_screen.Say.password_changed: Your password has been changed.": "A sua palavra-passe foi alterada.",
  "site/src/account_screen.Say.sign_out: Sign out": "Sair",
  "site/src/account_screen.Say.title: Your account": "A sua conta",
  "site/src/app.Say.account: Your account": "A sua conta",
  "site/src/app.Say.joined: You've joined, and the stewards can see that you're waiting.": "A sua inscrição está feita, e a coordenação pode ver que está à espera.",
  "site/src/app.Say.look_again: Look again": "Ver de novo",
  "site/src/app.Say.to_calendar: Go to the calendar": "Ir para o calendário",
  "site/src/calendar_screen.Say.clashing: Waiting on a clash": "Em conflito",
  "site/src/calendar_screen.Say.close: Close": "Fechar",
  "site/src/calendar_screen.Say.confirmed: Turns confirmed": "Turnos confirmados",
  "site/src/calendar_screen.Say.lead: Who lets what flower, and when. Choose a line to see where it stands.": "Quem deixa florir o quê, e quando. Escolha uma linha para ver a sua situação.",
  "site/src/calendar_screen.Say.nearby: Only my gardens and their neighbors": "Só as minhas hortas e as vizinhas",
  "site/src/calendar_screen.Say.nothing_nearby: There are no turns or requests in your gardens or their neighbors.": "Não há turnos nem pedidos nas suas hortas nem nas vizinhas.",
  "site/src/calendar_screen.Say.nothing_yet: There are no turns or requests in this season.": "Não há turnos nem pedidos nesta época.",
  "site/src/calendar_screen.Say.overlap: Days that clash": "Dias em conflito",
  "site/src/calendar_screen.Say.proposed: Proposed": "Propostos",
  "site/src/calendar_screen.Say.seasons: Seasons": "Épocas",
  "site/src/calendar_screen.Say.title: The {year} season": "Época de {year}",
  "site/src/calendar_screen.Say.today: Today": "Hoje",
  "site/src/calendar_screen.Say.varieties: Varieties with a turn": "Variedades com turno",
  "site/src/calendar_screen.Say.yours: In your garden": "Na sua horta",
  "site/src/crossed.Say.crossed: Crossed with {variety} in {garden}, {days}.": "Nos dias {days}, cruzou com {variety} em {garden}.",
  "site/src/forms.Say.cancel: Cancel": "Cancelar",
  "site/src/forms.Say.edit_named: Edit {name}": "Editar {name}",
  "site/src/forms.Say.remove: Remove": "Remover",
  "site/src/forms.Say.remove_named: Remove {name}?": "Remover {name}?",
  "site/src/forms.Say.save: Save": "Guardar",
  "site/src/garden_form.Say.address: Address (optional)": "Morada (opcional)",
  "site/src/garden_form.Say.address_hint: Only its growers and the stewards see this.": "Só a vê quem cultiva esta horta, e a coordenação.",
  "site/src/garden_form.Say.edit_title: Edit garden": "Editar horta",
  "site/src/garden_form.Say.growers: Who grows here": "Quem cultiva aqui",
  "site/src/garden_form.Say.growers_hint: They can ask for turns in this garden, and give them back.": "Podem pedir turnos nesta horta, e devolvê-los.",
  "site/src/garden_form.Say.new_title: New garden": "Nova horta",
  "site/src/garden_form.Say.village: Village": "Localidade",
  "site/src/garden_map.Say.map: Map of the gardens": "Mapa das hortas",
  "site/src/garden_map.Say.yours: Your garden": "A sua horta",
  "site/src/gardens_screen.Say.add: Add a garden": "Adicionar horta",
  "site/src/gardens_screen.Say.address: Address": "Morada",
  "site/src/gardens_screen.Say.close_to: Close to": "Perto de",
  "site/src/gardens_screen.Say.growers: Growers": "Cultivada por",
  "site/src/gardens_screen.Say.is_close: Close to {name}": "Perto de {name}",
  "site/src/gardens_screen.Say.lead: A line joins two gardens that are close enough for pollen to pass between them. A red dashed one is a correction that's waiting.": "Uma linha une duas hortas tão próximas que o pólen passa de uma para a outra. A tracejado vermelho, é uma correção à espera.",
  "site/src/gardens_screen.Say.no_gardens: No gardens have been recorded yet.": "Ainda não há hortas registadas.",
  "site/src/gardens_screen.Say.no_neighbors: No other garden": "Nenhuma outra horta",
  "site/src/gardens_screen.Say.nobody: Nobody at present": "Ninguém, de momento",
  "site/src/gardens_screen.Say.title: Gardens": "Hortas",
  "site/src/gardens_screen.Say.waiting: Waiting": "À espera",
  "site/src/gardens_screen.Say.waiting_for: {name} (waiting)": "{name} (à espera)",
  "site/src/layout.Say.app_name: A Season to Save Seed": "Tempo de Guardar Semente",
  "site/src/layout.Say.calendar: Calendar": "Calendário",
  "site/src/layout.Say.gardens: Gardens": "Hortas",
  "site/src/layout.Say.my_turns: My turns": "Turnos",
  "site/src/layout.Say.people: People": "Pessoas",
  "site/src/layout.Say.proposal: Proposal": "Proposta",
  "site/src/layout.Say.reports: Reports": "Relatórios",
  "site/src/layout.Say.seeds: Seeds": "Sementes",
  "site/src/layout.Say.sign_in_again: Sign in again": "Entrar de novo",
  "site/src/lengthen_form.Say.last: New last day": "Novo último dia",
  "site/src/lengthen_form.Say.limit: At most 21 days past {day}, the last day that was confirmed.": "No máximo 21 dias depois de {day}, o último dia que foi confirmado.",
  "site/src/lengthen_form.Say.saved: The turn has been lengthened.": "O turno foi prolongado.",
  "site/src/lengthen_form.Say.title: Lengthen the turn for {name}": "Prolongar o turno de {name}",
  "site/src/my_turns_screen.Say.about: {group, select, to_report {Say what these gave, even if that was no seed.} needs_you {A request that clashes stays in line, in case the days come free. You can also change its dates.} confirmed {No later request can take these, however old its seed.} proposed {Until these are confirmed, older seed can still go ahead of them.} other {These are over, or were given back.}}": "{group, select, to_report {Diga o que deram, mesmo que não tenham dado semente.} needs_you {Um pedido em conflito fica na fila, para o caso de os dias ficarem livres. Também pode mudar as datas.} confirmed {Nenhum pedido posterior os pode tirar, por mais antiga que seja a semente.} proposed {Até serem confirmados, uma semente mais antiga ainda lhes pode passar à frente.} other {Já terminaram, ou foram devolvidos.}}",
  "site/src/my_turns_screen.Say.heading: {group, select, to_report {To report} needs_you {Not granted} confirmed {Yours to flower} proposed {Waiting for the steward} other {Past turns}}": "{group, select, to_report {Falta o relatório} needs_you {Não concedidos} confirmed {Pode deixar florir} proposed {À espera da coordenação} other {Turnos passados}}",
  "site/src/my_turns_screen.Say.lead: Let a crop flower only once its turn is confirmed.": "Só deixe uma cultura florir depois de o turno estar confirmado.",
  "site/src/my_turns_screen.Say.no_garden: You can ask for a turn once a steward has listed you in a garden.": "Poderá pedir um turno quando a coordenação juntar o seu nome a uma horta.",
  "site/src/my_turns_screen.Say.no_turns: You haven't asked for a turn yet.": "Ainda não pediu nenhum turno.",
  "site/src/my_turns_screen.Say.title: My turns": "Os meus turnos",
  "site/src/outlook_panel.Say.crop: {variety} in {place}": "{variety} em {place}",
  "site/src/outlook_panel.Say.displaces: The proposal would then leave out {crops}.": "A proposta deixaria então de fora {crops}.",
  "site/src/outlook_panel.Say.nothing_nearby: Nobody else has asked for it in these months.": "Mais ninguém a pediu nestes meses.",
  "site/src/outlook_panel.Say.title: This species, in your garden and its neighbors": "Esta espécie, na sua horta e nas vizinhas",
  "site/src/outlook_panel.Say.use_dates: Use these dates": "Usar estas datas",
  "site/src/outlook_panel.Say.would_be_proposed: As things stand, this would be proposed.": "Tal como as coisas estão, este pedido seria proposto.",
  "site/src/outlook_panel.Say.would_wait: As things stand, this would have to wait. You can still ask, and stay in line.": "Tal como as coisas estão, este pedido teria de esperar. Pode pedir na mesma, e ficar na fila.",
  "site/src/outlook_panel.Say.yours: Your request": "O seu pedido",
  "site/src/people_screen.Say.change: Change {name}": "Alterar {name}",
  "site/src/people_screen.Say.disable: Disable": "Desativar",
  "site/src/people_screen.Say.disabled: Disabled": "Conta desativada",
  "site/src/people_screen.Say.enable: Enable": "Reativar",
  "site/src/people_screen.Say.invitation_sent: The invitation is on its way.": "O convite vai a caminho.",
  "site/src/people_screen.Say.invite: Invite a grower": "Convidar alguém",
  "site/src/people_screen.Say.invited: Invited": "Convite enviado",
  "site/src/people_screen.Say.lead: Whoever joins waits here until a steward lets them in.": "Quem se inscreve fica aqui à espera de que a coordenação o admita.",
  "site/src/people_screen.Say.let_in: Let {name} in": "Admitir {name}",
  "site/src/people_screen.Say.make_grower: Make grower": "Retirar da coordenação",
  "site/src/people_screen.Say.make_steward: Make steward": "Juntar à coordenação",
  "site/src/people_screen.Say.role: {role, select, steward {Steward} grower {Grower} other {Newcomer}}": "{role, select, steward {Coordenação} grower {Membro} other {Por admitir}}",
  "site/src/people_screen.Say.send: Send the invitation": "Enviar o convite",
  "site/src/people_screen.Say.their_email: Their email": "Email da pessoa",
  "site/src/people_screen.Say.their_name: Their name": "Nome da pessoa",
  "site/src/people_screen.Say.title: People": "Pessoas",
  "site/src/people_screen.Say.withdraw: Withdraw the invitation": "Retirar o convite",
  "site/src/proposal_screen.Say.confirm: Confirm": "Confirmar",
  "site/src/proposal_screen.Say.confirm_season: Confirm the {year} season": "Confirmar a época de {year}",
  "site/src/proposal_screen.Say.confirmed: The turns have been confirmed.": "Os turnos foram confirmados.",
  "site/src/proposal_screen.Say.deadline: The first starts on {day}, and lapses unless it's confirmed by then.": "O primeiro começa a {day}, e caduca se não for confirmado até lá.",
  "site/src/proposal_screen.Say.final: After that, only a turn's own growers can give it up. Requests that clash stay in line.": "Depois disso, só quem cultiva a horta pode abdicar do turno. Os pedidos em conflito ficam na fila.",
  "site/src/proposal_screen.Say.granted: To grant ({count})": "A conceder ({count})",
  "site/src/proposal_screen.Say.lead: Requests are taken oldest seed first. Each is granted unless it would cross with a confirmed turn, or with one granted before it.": "Começa-se pela semente mais antiga. Cada pedido é concedido, a menos que se cruze com um turno confirmado ou com outro concedido antes dele.",
  "site/src/proposal_screen.Say.no_grower: This garden has no grower left.": "Já ninguém cultiva esta horta.",
  "site/src/proposal_screen.Say.no_requests: No requests are waiting. Confirmed turns are on the calendar.": "Não há pedidos à espera. Os turnos confirmados estão no calendário.",
  "site/src/proposal_screen.Say.nothing_to_confirm: There's nothing to confirm, unless days come free.": "Não há nada para confirmar, a não ser que alguns dias fiquem livres.",
  "site/src/proposal_screen.Say.passed_over: Waiting on a clash ({count})": "Em conflito ({count})",
  "site/src/proposal_screen.Say.question: Confirm {count, plural, one {# turn} other {# turns}} for {year}?": "Confirmar {count, plural, one {# turno} other {# turnos}} para {year}?",
  "site/src/proposal_screen.Say.review: Review the proposal": "Ver a proposta",
  "site/src/proposal_screen.Say.season: The {year} season": "Época de {year}",
  "site/src/proposal_screen.Say.title: Proposal": "Proposta",
  "site/src/proposal_screen.Say.waiting: {count, plural, one {# turn is} other {# turns are}} proposed for {year}.": "Há {count, plural, one {# turno proposto} other {# turnos propostos}} para {year}.",
  "site/src/report_form.Say.day: Harvest day": "Dia da colheita",
  "site/src/report_form.Say.grams: Grams": "Gramas",
  "site/src/report_form.Say.no_seed: No usable seed": "Sem semente aproveitável",
  "site/src/report_form.Say.note: Note (optional)": "Nota (opcional)",
  "site/src/report_form.Say.saved: The report has been saved.": "O relatório foi guardado.",
  "site/src/report_form.Say.seed: Seed was saved": "Guardou-se semente",
  "site/src/report_form.Say.title: Report on {name}": "Relatório de {name}",
  "site/src/report_screens.Say.about_accepting: To reopen an accepted report, choose its variety among the seeds.": "Para reabrir um relatório aceite, escolha a variedade nas sementes.",
  "site/src/report_screens.Say.about_unreported: These turns have finished. You can report for their growers.": "Estes turnos já terminaram. Pode fazer o relatório por quem os cultivou.",
  "site/src/report_screens.Say.lead: A harvest counts once you accept it, unless its turn has crossed.": "Uma colheita conta assim que a aceitar, a menos que o turno tenha cruzado.",
  "site/src/report_screens.Say.no_reports: None of its turns has a report yet.": "Ainda nenhum dos seus turnos tem relatório.",
  "site/src/report_screens.Say.no_variety: That variety has been removed.": "Essa variedade foi removida.",
  "site/src/report_screens.Say.none_to_accept: No reports are waiting.": "Não há relatórios à espera.",
  "site/src/report_screens.Say.none_unreported: Every finished turn has a report.": "Todos os turnos terminados têm relatório.",
  "site/src/report_screens.Say.title: Reports": "Relatórios",
  "site/src/report_screens.Say.to_accept: To accept ({count})": "Por aceitar ({count})",
  "site/src/report_screens.Say.unreported: No report yet ({count})": "Sem relatório ({count})",
  "site/src/report_screens.Say.variety_title: Reports on {name}": "Relatórios de {name}",
  "site/src/report_screens.Say.years: Its last harvest is {last}. That's the latest of the year that a steward typed, {typed}, and the harvests that count.": "A última colheita é de {last}. É o ano mais recente entre o que a coordenação indicou, {typed}, e os das colheitas que contam.",
  "site/src/request_screens.Say.ask: Ask": "Pedir",
  "site/src/request_screens.Say.ask_lead: Say what you'd like to let flower for seed, and when.": "Diga o que gostaria de deixar florir para semente, e quando.",
  "site/src/request_screens.Say.ask_title: Ask for a turn": "Pedir um turno",
  "site/src/request_screens.Say.asked: Your request has been saved.": "O seu pedido foi guardado.",
  "site/src/request_screens.Say.cannot_move: This request's dates can't be changed. It may have been confirmed or withdrawn.": "Não é possível mudar as datas deste pedido. Pode ter sido confirmado ou retirado.",
  "site/src/request_screens.Say.choose: Choose…": "Escolha…",
  "site/src/request_screens.Say.choose_first: Choose a variety to see who else is growing its species nearby.": "Escolha uma variedade para ver quem mais cultiva essa espécie por perto.",
  "site/src/request_screens.Say.first: First flowers": "Primeiras flores",
  "site/src/request_screens.Say.garden: Garden": "Horta",
  "site/src/request_screens.Say.last: Last flowers": "Últimas flores",
  "site/src/request_screens.Say.last_hint: Allow a few days to spare. Both days are part of the turn.": "Deixe uns dias de folga. Ambos os dias fazem parte do turno.",
  "site/src/request_screens.Say.move_lead: With new dates, a request goes behind others whose seed is just as old.": "Com novas datas, o pedido fica atrás dos outros com semente da mesma idade.",
  "site/src/request_screens.Say.move_title: Change the dates": "Mudar as datas",
  "site/src/request_screens.Say.option: {name} (seed from {year})": "{name} (semente de {year})",
  "site/src/request_screens.Say.to_my_turns: Go to my turns": "Ir para os meus turnos",
  "site/src/request_screens.Say.variety: Variety": "Variedade",
  "site/src/reset_screens.Say.back: Back": "Voltar",
  "site/src/reset_screens.Say.choose: Choose a password": "Escolha uma palavra-passe",
  "site/src/reset_screens.Say.email: Email": "Email",
  "site/src/reset_screens.Say.forgot: Forgot your password?": "Esqueceu-se da palavra-passe?",
  "site/src/reset_screens.Say.is_set: Your password has been set.": "A sua palavra-passe foi definida.",
  "site/src/reset_screens.Say.new_link: Get a new link": "Pedir nova ligação",
  "site/src/reset_screens.Say.password: Password": "Palavra-passe",
  "site/src/reset_screens.Say.send: Send a link": "Enviar uma ligação",
  "site/src/reset_screens.Say.sent: If that address has an account, a link is on its way. We send at most one every ten minutes. If your invitation has expired, ask to be invited again.": "Se esse endereço tiver conta, a ligação vai a caminho. Enviamos no máximo uma a cada dez minutos. Se o seu convite expirou, peça outro.",
  "site/src/reset_screens.Say.set: Set password": "Definir a palavra-passe",
  "site/src/reset_screens.Say.sign_in: Sign in with it": "Entrar com ela",
  "site/src/seeds_screen.Say.add: Add a variety": "Adicionar variedade",
  "site/src/seeds_screen.Say.lead: When two requests clash, the variety that was harvested longest ago goes first. Choose one to see its reports.": "Quando dois pedidos entram em conflito, tem prioridade a variedade colhida há mais tempo. Escolha uma para ver os relatórios.",
  "site/src/seeds_screen.Say.no_species: The steward lists the species first, and then their varieties.": "A coordenação regista primeiro as espécies, e depois as suas variedades.",
  "site/src/seeds_screen.Say.no_varieties: No varieties have been recorded yet.": "Ainda não há variedades registadas.",
  "site/src/seeds_screen.Say.title: Seeds": "Sementes",
  "site/src/sign_in.Say.as_visitor: Continue as a visitor": "Continuar como visitante",
  "site/src/sign_in.Say.code: Code": "Código",
  "site/src/sign_in.Say.code_sent: We've emailed you a code.": "Enviámos-lhe um código por email.",
  "site/src/sign_in.Say.create: Create an account": "Criar uma conta",
  "site/src/sign_in.Say.ended: Your session has ended.": "A sua sessão terminou.",
  "site/src/sign_in.Say.join: Join": "Inscrever-me",
  "site/src/sign_in.Say.maybe_created: Your account may have been created. If you can't sign in, try again.": "A sua conta pode ter sido criada. Se não conseguir entrar, tente de novo.",
  "site/src/sign_in.Say.sign_in: Sign in": "Entrar",
  "site/src/sign_in.Say.welcome: Welcome": "Boas-vindas",
  "site/src/species_form.Say.botanical_name: Botanical name": "Nome botânico",
  "site/src/species_form.Say.common_name: Common name": "Nome comum",
  "site/src/species_form.Say.edit_title: Edit species": "Editar espécie",
  "site/src/species_form.Say.new_title: New species": "Nova espécie",
  "site/src/species_list.Say.add: Add a species": "Adicionar espécie",
  "site/src/species_list.Say.lead: Varieties of one species can cross, however different they look.": "As variedades de uma espécie podem cruzar-se, por mais diferentes que pareçam.",
  "site/src/species_list.Say.no_species: No species have been recorded yet.": "Ainda não há espécies registadas.",
  "site/src/species_list.Say.title: Species": "Espécies",
  "site/src/steward_notes.Say.done: Done": "Feito",
  "site/src/steward_notes.Say.gardens: Record the gardens, who grows in each, and which are close": "Registe as hortas, quem cultiva cada uma e quais ficam perto",
  "site/src/steward_notes.Say.invite: Invite the growers, or let in those who have joined": "Convide os membros, ou admita quem já se inscreveu",
  "site/src/steward_notes.Say.newcomers: {count, plural, one {# person is} other {# people are}} waiting to be let in.": "Há {count, plural, one {# pessoa} other {# pessoas}} à espera de admissão.",
  "site/src/steward_notes.Say.seeds: Record the species and their varieties": "Registe as espécies e as suas variedades",
  "site/src/steward_notes.Say.then: Growers can then ask for turns, and you confirm what the app proposes.": "Depois, os membros podem pedir turnos, e a coordenação confirma o que a aplicação propõe.",
  "site/src/steward_notes.Say.title: Set up the circle": "Preparar o círculo",
  "site/src/turn_buttons.Say.ask: Ask for a turn": "Pedir um turno",
  "site/src/turn_buttons.Say.cut_first: Cut any flowers first, since another variety may have these days from tomorrow.": "Corte primeiro as flores, porque outra variedade pode ficar com estes dias a partir de amanhã.",
  "site/src/turn_buttons.Say.decline: Decline": "Recusar",
  "site/src/turn_buttons.Say.decline_detail: Its growers will see that, and the proposal will be worked out without it.": "Quem cultiva a horta verá a recusa, e a proposta será refeita sem este pedido.",
  "site/src/turn_buttons.Say.decline_question: Decline the request for {name}?": "Recusar o pedido de {name}?",
  "site/src/turn_buttons.Say.give_back: Give back": "Devolver",
  "site/src/turn_buttons.Say.give_back_question: Give back the turn for {name}?": "Devolver o turno de {name}?",
  "site/src/turn_buttons.Say.given_back: The turn has been given back.": "O turno foi devolvido.",
  "site/src/turn_buttons.Say.lengthen: Still flowering": "Ainda em flor",
  "site/src/turn_buttons.Say.move: Change dates": "Mudar datas",
  "site/src/turn_buttons.Say.others_may_take: Others can then have these days. If you change your mind, you'll have to ask again.": "Outros poderão ficar com estes dias. Se mudar de ideias, terá de pedir de novo.",
  "site/src/turn_buttons.Say.withdraw: Withdraw": "Retirar",
  "site/src/turn_buttons.Say.withdraw_question: Withdraw the request for {name}?": "Retirar o pedido de {name}?",
  "site/src/turn_card.Say.crosses: Would cross with {variety} in {place}, {days}.": "Nos dias {days}, cruzaria com {variety} em {place}.",
  "site/src/turn_card.Say.cut_short: It was given back in flower, so it keeps these days.": "Foi devolvido em flor, por isso mantém estes dias.",
  "site/src/turn_card.Say.declined: A steward has declined this request.": "A coordenação recusou este pedido.",
  "site/src/turn_card.Say.free: The nearest free dates are {days}.": "As datas livres mais próximas são {days}.",
  "site/src/turn_card.Say.holds_up: A correction to the records is waiting for this turn.": "Há uma correção aos registos à espera deste turno.",
  "site/src/turn_card.Say.lapsed: Its first day passed before it was confirmed.": "O primeiro dia passou antes de ser confirmado.",
  "site/src/turn_card.Say.lengthened: Lengthened from {day}": "Prolongado (terminava a {day})",
  "site/src/turn_card.Say.reason: {reason, select, confirmed {That turn is already confirmed.} given_back {That turn was given back in flower, and keeps its days through today.} older_seed {Its seed is older, from {year}.} asked_first {Its seed is as old, and it asked first.} other {It comes later in line, and has those days only because of another clash.}}": "{reason, select, confirmed {Esse turno já está confirmado.} given_back {Esse turno foi devolvido em flor, e mantém os seus dias até hoje, inclusive.} older_seed {Essa semente é mais antiga, de {year}.} asked_first {Essa semente tem a mesma idade, e foi pedida primeiro.} other {Esse pedido vem depois na fila, e só tem esses dias por causa de outro conflito.}}",
  "site/src/turn_card.Say.seed: {species}, seed from {year}": "{species}, semente de {year}",
  "site/src/turn_card.Say.status: {status, select, proposed {Proposed} clashing {Clashes} lapsed {Lapsed} declined {Declined} confirmed {Confirmed} flowering {In flower} over {Over} other {Given back}}": "{status, select, proposed {Proposto} clashing {Em conflito} lapsed {Caducado} declined {Recusado} confirmed {Confirmado} flowering {Em flor} over {Terminado} other {Devolvido}}",
  "site/src/turn_report.Say.accept: Accept": "Aceitar",
  "site/src/turn_report.Say.accepted: Accepted": "Aceite",
  "site/src/turn_report.Say.change: Change": "Alterar",
  "site/src/turn_report.Say.make: Report what it gave": "Dizer o que deu",
  "site/src/turn_report.Say.reopen: Reopen": "Reabrir",
  "site/src/turn_report.Say.seed: {grams, number} g of seed, harvested on {day}": "{grams, number} g de semente, colhida a {day}",
  "site/src/turn_report.Say.verdict: {verdict, select, counts {This harvest counts.} no_seed {It doesn't count, since there's no seed.} crossed {It doesn't count, since the turn has crossed.} other {It doesn't count until a steward accepts it.}}": "{verdict, select, counts {Esta colheita conta.} no_seed {Não conta, porque não há semente.} crossed {Não conta, porque o turno cruzou.} other {Não conta enquanto a coordenação não aceitar o relatório.}}",
  "site/src/turn_report.Say.waiting: Not accepted yet": "Por aceitar",
  "site/src/turn_report.Say.withdraw: Withdraw": "Retirar",
  "site/src/turn_report.Say.withdraw_question: Withdraw the report for {name}?": "Retirar o relatório de {name}?",
  "site/src/usual_species.Say.beans: Common beans": "Feijões",
  "site/src/usual_species.Say.beets: Beets and chard": "Beterrabas e acelgas",
  "site/src/usual_species.Say.broad_beans: Broad beans": "Favas",
  "site/src/usual_species.Say.cabbages: Cabbages and kales": "Couves",
  "site/src/usual_species.Say.carrots: Carrots": "Cenouras",
  "site/src/usual_species.Say.maize: Maize": "Milho",
  "site/src/usual_species.Say.melons: Melons": "Melões",
  "site/src/usual_species.Say.onions: Onions and shallots": "Cebolas e chalotas",
  "site/src/usual_species.Say.peppers: Peppers": "Pimentos",
  "site/src/usual_species.Say.pumpkins: Pumpkins": "Abóboras-meninas",
  "site/src/usual_species.Say.tomatoes: Tomatoes": "Tomates",
  "site/src/usual_species.Say.turnips: Turnips and turnip greens": "Nabos e nabiças",
  "site/src/usual_species.Say.zucchini: Zucchini and summer squash": "Curgetes e abóboras-porqueiras",
  "site/src/variety_form.Say.choose: Choose…": "Escolha…",
  "site/src/variety_form.Say.edit_title: Edit variety": "Editar variedade",
  "site/src/variety_form.Say.harvest_hint: When the circle's newest seed of it was saved, leaving out the reports.": "Quando foi guardada a semente mais recente que o círculo tem, sem contar os relatórios.",
  "site/src/variety_form.Say.harvest_year: Year of the last harvest": "Ano da última colheita",
  "site/src/variety_form.Say.last_harvest: With the reports that count, its last harvest is {year}.": "Com os relatórios que contam, a última colheita é de {year}.",
  "site/src/variety_form.Say.new_title: New variety": "Nova variedade",
  "site/src/variety_form.Say.note: Where it came from (optional)": "De onde veio (opcional)",
  "site/src/variety_form.Say.species: Its species": "Espécie",
  "site/src/variety_table.Say.actions: Actions": "Ações",
  "site/src/variety_table.Say.flowered: Flowered in {year}": "Floriu em {year}",
  "site/src/variety_table.Say.last_harvest: Last harvest": "Última colheita",
  "site/src/variety_table.Say.next_turn: Next confirmed turn": "Próximo turno confirmado",
  "site/src/variety_table.Say.no_turn: None": "Nenhum",
  "site/src/variety_table.Say.seed_age: Age of the seed": "Idade da semente",
  "site/src/variety_table.Say.species: Species": "Espécie",
  "site/src/variety_table.Say.varieties: Varieties": "Variedades",
  "site/src/variety_table.Say.years: {count, plural, =0 {Fresh} one {# year} other {# years}}": "{count, plural, =0 {Deste ano} one {# ano} other {# anos}}",
  "site/src/waiting_corrections.Say.close: A correction is waiting: {garden} and {other} are close": "Há uma correção à espera: {garden} e {other} estão perto",
  "site/src/waiting_corrections.Say.drop: Drop": "Anular",
  "site/src/waiting_corrections.Say.drop_detail: Requests that would cross by it can then be proposed and confirmed.": "Os pedidos que com ela cruzariam poderão então ser propostos e confirmados.",
  "site/src/waiting_corrections.Say.drop_question: Drop this correction?": "Anular esta correção?",
  "site/src/waiting_corrections.Say.lead: It already counts for every request. It takes effect once these turns no longer cross by it, because some have ended or been given back.": "Já conta para todos os pedidos. Entra em vigor quando estes turnos deixarem de se cruzar, por alguns terem terminado ou sido devolvidos.",
  "site/src/waiting_corrections.Say.species: A correction is waiting: {variety} is {species}": "Há uma correção à espera: {variety} é {species}",
  "site/src/waiting_corrections.Say.turn: {variety} in {place}, {days}": "{variety} em {place}, {days}",
  "site/src/welcome.Say.how: Varieties that would cross take turns, so each comes true from seed. The oldest seed goes first, while it will still sprout.": "As variedades que se cruzariam florescem à vez, para que cada uma se mantenha fiel. A semente mais antiga vai primeiro, enquanto ainda germina.",
  "site/src/welcome.Say.lead: Our seed circle's calendar of turns to let crops flower.": "O calendário de turnos de floração do nosso círculo de sementes.",
  "site/src/welcome.Say.title: A Season to Save Seed": "Tempo de Guardar Semente",
  "text: (what you haven't saved will be lost)": "(o que não guardou vai perder-se)",
  "text: A change made by the previous account may or may not have been saved.": "Não se sabe se uma alteração da conta anterior foi guardada.",
  "text: A change wasn't kept, because its item has been closed, replaced or removed.": "Uma alteração perdeu-se, porque o item foi fechado, substituído ou removido.",
  "text: A password has to be 1 to 4,096 bytes.": "A palavra-passe tem de ter de 1 a 4096 bytes.",
  "text: A service that this site needs isn't available. Please try again.": "Um serviço de que este site precisa não está disponível. Tente de novo.",
  "text: A steward has declined that request.": "A coordenação recusou esse pedido.",
  "text: A steward hasn't let you into the circle yet.": "A sua entrada no círculo ainda está à espera da coordenação.",
  "text: A turn can only be lengthened once it's in flower.": "Só se pode prolongar um turno quando já está em flor.",
  "text: A turn can only be reported once it has finished flowering.": "Só se pode fazer o relatório de um turno depois de a floração terminar.",
  "text: A turn can't go more than 21 days past the last day that was confirmed.": "Um turno não pode ir mais de 21 dias além do último dia que foi confirmado.",
  "text: A turn can't last more than a year.": "Um turno não pode durar mais de um ano.",
  "text: A turn can't start on a day that has passed.": "Um turno não pode começar num dia que já passou.",
  "text: A turn has to start this year or next year.": "Um turno tem de começar este ano ou no próximo.",
  "text: Added": "Adicionado",
  "text: Another garden has this name.": "Já há outra horta com este nome.",
  "text: Cancel": "Cancelar",
  "text: Choose a day after the turn's last day.": "Escolha um dia depois do último dia do turno.",
  "text: Choose each grower once, from the people who have been let in.": "Escolha cada pessoa uma só vez, de entre as que já foram admitidas.",
  "text: Choose one of the circle's species.": "Escolha uma das espécies do círculo.",
  "text: Choose one of the circle's varieties.": "Escolha uma das variedades do círculo.",
  "text: Choose one of the options.": "Escolha uma das opções.",
  "text: Choose two different gardens.": "Escolha duas hortas diferentes.",
  "text: Dismiss": "Fechar",
  "text: Done": "Feito",
  "text: Editing": "A editar",
  "text: Enter a date.": "Indique uma data.",
  "text: Enter a name of up to 100 characters.": "Escreva um nome com até 100 caracteres.",
  "text: Enter a name of up to 60 characters.": "Escreva um nome com até 60 caracteres.",
  "text: Enter a whole number.": "Escreva um número inteiro.",
  "text: Enter a year in full, such as 2021.": "Escreva o ano por inteiro, como 2021.",
  "text: Enter the year in full.": "Escreva o ano por inteiro.",
  "text: Enter whole grams, from 1 to 100,000.": "Indique gramas inteiros, de 1 a 100 000.",
  "text: From {day} it would cross with {variety} in {garden}, which has a confirmed turn.": "A partir de {day} cruzaria com {variety} em {garden}, que tem um turno confirmado.",
  "text: From {day} it would cross with {variety} in {garden}, which is proposed and has older seed.": "A partir de {day} cruzaria com {variety} em {garden}, cujo pedido está proposto e tem semente mais antiga.",
  "text: It will keep trying.": "Vai continuar a tentar.",
  "text: Keep mine": "Manter o meu",
  "text: Keep this to 300 characters.": "Não passe dos 300 caracteres.",
  "text: No matches": "Sem resultados",
  "text: Notifications": "Notificações",
  "text: OK": "OK",
  "text: Only a steward can accept or reopen a report.": "Só a coordenação pode aceitar ou reabrir um relatório.",
  "text: Only a steward can decline a request.": "Só a coordenação pode recusar um pedido.",
  "text: Only that garden's growers can do this.": "Só quem cultiva essa horta pode fazer isto.",
  "text: Only that garden's growers or a steward can report on it.": "Só quem cultiva essa horta, ou a coordenação, pode fazer o relatório.",
  "text: Part of it may have been done, so please check.": "Uma parte pode ter sido feita. Verifique.",
  "text: Part of this form may not have loaded. Continue anyway?": "Parte deste formulário pode não ter carregado. Continuar?",
  "text: Please sign in.": "Entre na sua conta.",
  "text: Reload": "Recarregar",
  "text: Remove": "Remover",
  "text: Removed": "Removido",
  "text: Sign in again first.": "Entre de novo primeiro.",
  "text: Signing out. Please keep this page open while your changes are sent.": "A sair. Mantenha a página aberta enquanto as alterações são enviadas.",
  "text: Some changes haven't been saved. Sign out anyway?": "Há alterações por guardar. Sair na mesma?",
  "text: Some of what you typed was missed while the form was busy. Please check the form before you send it.": "Parte do que escreveu perdeu-se enquanto o formulário estava ocupado. Verifique-o antes de enviar.",
  "text: Something wasn't saved, because you were being signed in or out. Please try again.": "Algo não foi guardado, porque estava a entrar ou a sair. Tente de novo.",
  "text: Something went wrong.": "Algo correu mal.",
  "text: Suggestions": "Sugestões",
  "text: That account has been disabled.": "Essa conta foi desativada.",
  "text: That account needs a code to sign in, and this page can't take one.": "Essa conta precisa de um código para entrar, e esta página não o aceita.",
  "text: That changed just as you pressed it, so nothing was done. Please check it and press again.": "Isso mudou no momento em que carregou, por isso nada foi feito. Verifique e carregue de novo.",
  "text: That code is wrong or has expired.": "Esse código está errado ou expirou.",
  "text: That correction is no longer waiting.": "Essa correção já não está à espera.",
  "text: That could be two numbers. Write {whole} or {decimal}.": "Isso pode ser lido de duas maneiras. Escreva {whole} ou {decimal}.",
  "text: That didn't get through, and wasn't saved. Please try again.": "Não chegou ao servidor, e não foi guardado. Tente de novo.",
  "text: That didn't go through, because this has changed since you saw it. Please check it and try again.": "Não foi feito, porque isto mudou desde que o viu. Verifique e tente de novo.",
  "text: That email address already has an account. If it's yours, sign in.": "Esse email já tem conta. Se for seu, entre.",
  "text: That garden has been removed.": "Essa horta foi removida.",
  "text: That isn't a valid email address.": "Esse email não é válido.",
  "text: That isn't a valid name or email address.": "Esse nome ou email não é válido.",
  "text: That isn't your current password.": "Essa não é a sua palavra-passe atual.",
  "text: That isn't your password.": "Essa não é a sua palavra-passe.",
  "text: That name or email address already has an account.": "Esse nome ou email já tem conta.",
  "text: That name or email address already has an account. If it's yours, sign in.": "Esse nome ou email já tem conta. Se for seu, entre.",
  "text: That password is too common.": "Essa palavra-passe é demasiado comum.",
  "text: That report has been accepted, and only a steward can reopen it.": "Esse relatório foi aceite, e só a coordenação o pode reabrir.",
  "text: That report has changed since you saw it. Look again.": "Esse relatório mudou desde que o viu. Veja-o de novo.",
  "text: That report hasn't been accepted.": "Esse relatório não foi aceite.",
  "text: That request has been withdrawn.": "Esse pedido foi retirado.",
  "text: That request hasn't been confirmed.": "Esse pedido não foi confirmado.",
  "text: That species already has a variety of this name.": "Essa espécie já tem uma variedade com este nome.",
  "text: That species has been removed.": "Essa espécie foi removida.",
  "text: That turn has already been reported.": "Esse turno já tem relatório.",
  "text: That turn has been confirmed, so it can't be declined.": "Esse turno foi confirmado, por isso não pode ser recusado.",
  "text: That turn has been confirmed, so it can't be moved.": "Esse turno foi confirmado, por isso não pode ser mudado para outras datas.",
  "text: That turn has been confirmed, so it can't be withdrawn.": "Esse turno foi confirmado, por isso não pode ser retirado.",
  "text: That turn has been given back.": "Esse turno foi devolvido.",
  "text: That turn has no report.": "Esse turno não tem relatório.",
  "text: That turn is over.": "Esse turno já terminou.",
  "text: That variety has been removed.": "Essa variedade foi removida.",
  "text: That was saved, but the server's reply was lost. Please reload the page.": "Foi guardado, mas a resposta do servidor perdeu-se. Recarregue a página.",
  "text: That was saved, but this page couldn't be brought up to date. {reason}": "Foi guardado, mas não foi possível atualizar a página. {reason}",
  "text: That was saved, but this page is out of date. Please reload it.": "Foi guardado, mas esta página está desatualizada. Recarregue-a.",
  "text: That was the same as your earlier try, so it's been saved only once.": "Era igual à tentativa anterior, por isso só foi guardado uma vez.",
  "text: That wasn't saved, because the server can't be reached. Please try again.": "Não foi guardado, porque não há ligação ao servidor. Tente de novo.",
  "text: That wasn't saved, because this has changed since you opened it. Please check it and try again.": "Não foi guardado, porque isto mudou desde que o abriu. Verifique e tente de novo.",
  "text: That year hasn't come yet.": "Esse ano ainda não chegou.",
  "text: The change that this page was checking on was saved after all.": "A alteração que estava por verificar afinal foi guardada.",
  "text: The form was busy, so it didn't take what you typed: “{text}”": "O formulário estava ocupado, e não aceitou o que escreveu: «{text}»",
  "text: The form was busy, so your last press didn't count.": "O formulário estava ocupado, por isso o último toque não contou.",
  "text: The harvest has to be between the turn's first day and today.": "A colheita tem de ser entre o primeiro dia do turno e hoje.",
  "text: The last day can't come before the first.": "O último dia não pode vir antes do primeiro.",
  "text: The password can't be the name that you sign in with.": "A palavra-passe não pode ser o nome com que entra.",
  "text: The password is too long. It can be at most {count} bytes.": "A palavra-passe é demasiado longa. Pode ter no máximo {count} bytes.",
  "text: The password is too long. It can have at most {count} characters.": "A palavra-passe é demasiado longa. Pode ter no máximo {count} caracteres.",
  "text: The password is too short. It needs at least {count} characters.": "A palavra-passe é demasiado curta. Precisa de pelo menos {count} caracteres.",
  "text: The proposal has changed since you saw it. Look again, and then confirm.": "A proposta mudou desde que a viu. Veja-a de novo, e depois confirme.",
  "text: The server can't be reached. Please try again.": "Não há ligação ao servidor. Tente de novo.",
  "text: The server didn't answer. Please try again.": "O servidor não respondeu. Tente de novo.",
  "text: The server isn't answering, so your change may not have been saved. This page will keep checking.": "O servidor não responde, por isso a alteração pode não ter sido guardada. A página vai continuar a verificar.",
  "text: The server refused that.": "O servidor recusou.",
  "text: The server refused to sign you out, so you may still be signed in.": "O servidor recusou a saída, por isso a sessão pode continuar aberta.",
  "text: There have been too many attempts. Try again later.": "Houve demasiadas tentativas. Tente mais tarde.",
  "text: There have been too many tries. Please wait a while, and try again.": "Houve demasiadas tentativas. Espere um pouco e tente de novo.",
  "text: There's nothing at this address.": "Não há nada neste endereço.",
  "text: This browser is too old for this page, so parts of it may not work.": "Este navegador é demasiado antigo, e partes da página podem não funcionar.",
  "text: This changed to “{text}” while you were editing.": "Isto mudou para «{text}» enquanto editava.",
  "text: This changed while you were editing.": "Isto mudou enquanto editava.",
  "text: This form hasn't finished loading. Please try again.": "Este formulário ainda não acabou de carregar. Tente de novo.",
  "text: This garden has 50 requests waiting. Withdraw one first.": "Esta horta tem 50 pedidos à espera. Retire um primeiro.",
  "text: This garden has already asked for that variety on those dates.": "Esta horta já pediu essa variedade para essas datas.",
  "text: This garden has turns or requests on record, so it can't be removed.": "Esta horta tem turnos ou pedidos registados, por isso não pode ser removida.",
  "text: This is required.": "Este campo é obrigatório.",
  "text: This isn't valid.": "Isto não é válido.",
  "text: This link has been used or has expired.": "Esta ligação já foi usada ou expirou.",
  "text: This may or may not have been saved. Please check.": "Não se sabe se isto foi guardado. Verifique.",
  "text: This page changed as it loaded, so nothing was done. Please try again.": "A página mudou ao carregar, por isso nada foi feito. Tente de novo.",
  "text: This page changed before you could answer “{text}”": "A página mudou antes de responder a «{text}»",
  "text: This page couldn't be brought up to date. It will keep trying.": "Não foi possível atualizar a página. Vai continuar a tentar.",
  "text: This page did not load fully.": "Esta página não carregou por completo.",
  "text: This page has changed, and your text may not have been saved. You had typed: “{text}”": "A página mudou, e o seu texto pode não ter sido guardado. Tinha escrito: «{text}»",
  "text: This page is out of date. Please reload it.": "Esta página está desatualizada. Recarregue-a.",
  "text: This site can't send email yet.": "Este site ainda não consegue enviar email.",
  "text: This site has no room to save that. Please try again later.": "Este site não tem espaço para guardar isso. Tente mais tarde.",
  "text: This species still has varieties, so it can't be removed.": "Esta espécie ainda tem variedades, por isso não pode ser removida.",
  "text: This variety has turns or requests on record, so it can't be removed.": "Esta variedade tem turnos ou pedidos registados, por isso não pode ser removida.",
  "text: Those details don't match an account.": "Esses dados não correspondem a nenhuma conta.",
  "text: Use theirs": "Usar o outro",
  "text: Waiting for the server. Please keep this page open.": "À espera do servidor. Mantenha a página aberta.",
  "text: What you had typed here has been put back.": "O que tinha escrito aqui foi reposto.",
  "text: You can only ask for a turn in your own garden.": "Só pode pedir um turno na sua própria horta.",
  "text: You don't have enough storage left for that.": "Não tem espaço suficiente para isso.",
  "text: You don't have permission to do that.": "Não tem permissão para fazer isso.",
  "text: You need an invitation to join.": "Precisa de um convite para se inscrever.",
  "text: You sign in with your organization's account, so you can't add another way to sign in.": "Entra com a conta da sua organização, por isso não pode juntar outra forma de entrar.",
  "text: You're signed in now. Please try again.": "Já entrou. Tente de novo.",
  "text: You're signed out on this device. Waiting for the server.": "Saiu neste dispositivo. À espera do servidor.",
  "text: You've already been invited. To choose a password, open the link in your invitation. If that's lost or has expired, ask to be invited again.": "Já recebeu um convite. Para escolher a palavra-passe, abra a ligação do convite. Se a perdeu ou expirou, peça outro.",
  "text: Your account has been created. Please sign in.": "A sua conta foi criada. Pode entrar.",
  "text: Your earlier try may have been saved, so this one wasn't sent. Please check, and try again if you still need to.": "A tentativa anterior pode ter sido guardada, por isso esta não foi enviada. Verifique, e tente de novo se for preciso.",
  "text: Your earlier try was saved, so this one wasn't sent. Please check.": "A tentativa anterior foi guardada, por isso esta não foi enviada. Verifique.",
  "text: Your last change may not have been saved before you left. Please check.": "A sua última alteração pode não ter sido guardada antes de sair. Verifique.",
  "text: Your last change wasn't saved before you left.": "A sua última alteração não foi guardada antes de sair.",
  "text: {name} is already listed, and all its forms can cross.": "{name} já está registada, e todas as suas formas se podem cruzar.",
  "text: {reason} An earlier try may have been saved, so please check.": "{reason} Uma tentativa anterior pode ter sido guardada. Verifique."
}
